// One merge's side of the conversation: the caller's lines go in, and the server's come out.
import ./duplicates { Resolver }
import ./merge { Entry, Merge }
import ./output { Output }
import ./plan { Plan }
import ./record { Fault }
import ./wire { MergeError }

pub type Session { pub readonly plan: Plan, merge: Merge, resolver: Resolver, sent_count: Int = 0 }
  // The declared policy is applied to all that leaves the merge, and holds nothing back at the end.
  claim @resolver.policy == @plan.duplicates and @resolver.taken == @merge.sent
  claim @plan.duplicates is :keep
    or @merge.sent.is_empty()
    or @resolver.is_holding()
    or @merge.is_finished()

// Starts a merge, and asks for every feed.
pub fn start(take agreed: Plan, edit output: Output) -> Session {
  output.add(:ready(agreed.allowance))
  for feed in 0..agreed.feeds { output.add(:need(feed, agreed.allowance)) }
  Session {
    merge: Merge(agreed.feeds, agreed.allowance),
    resolver: Resolver(agreed.duplicates),
    plan: agreed,
  }
}

pub fn Session.receive(edit self, line: [u8], edit output: Output) {
  match wire.parse_command(line, @merge.feeds.size) {
    :record(feed, bytes) => @receive_record(feed, bytes, edit output)
    :end(feed) => @merge.close(feed, :ended)
    :keep_alive => {}
  }
}

fn Session.receive_record(edit self, feed: Int, bytes: [u8], edit output: Output) {
  match @merge.feeds[feed].state {
    :stopped => return  // The caller may have sent this before it heard of the stop.
    :ended => fail MergeError { reason: :not_allowed, message: "feed {feed} has already ended" }
    :open => if not @merge.feeds[feed].may_send() {
      fail MergeError { reason: :not_allowed, message: "feed {feed} has used up its allowance" }
    }
  }

  number = @merge.feeds[feed].accepted_count + 1
  parsed = record.parse(bytes, @plan) catch fault {
    @merge.close(feed, :stopped)
    return output.add(:stopped(feed, number, bytes, fault))
  }

  if @merge.offer(feed, parsed) is :stepped_backward {
    fault = Fault { reason: :out_of_order, message: "it sorts before record {number - 1}" }
    output.add(:stopped(feed, number, bytes, fault))
  }
}

pub type Progress = moved | waiting | finished

// Moves the merge on by one record. Call it until it's waiting, before each line is received.
pub fn Session.advance(edit self, edit output: Output) -> Progress {
  step = @merge.next() else {
    if not @merge.is_finished() { return :waiting }
    if @resolver.finish_group() is some(entry) { @send(entry, edit output) }
    @summarize(edit output)
    return :finished
  }

  feed = step.entry.feed
  if @resolver.add(take step.entry, @plan) is some(entry) { @send(entry, edit output) }
  if step.has_granted { output.add(:need(feed, @merge.full_allowance)) }
  :moved
}

fn Session.send(edit self, entry: Entry, edit output: Output) {
  output.add(:record(entry.feed, entry.record.text))
  @sent_count += 1
}

fn Session.summarize(self, edit output: Output) {
  var stopped_feeds = List<Int>()
  for number, feed in @merge.feeds {
    if feed.state is :stopped { stopped_feeds.push(number) }
  }

  accepted_count = @merge.feeds.sum(feed => feed.accepted_count)
  if stopped_feeds.is_empty() {
    output.add(:done(accepted_count, @sent_count))
  } else {
    output.add(:incomplete(accepted_count, @sent_count, stopped_feeds))
  }
}
