// One merge's side of the conversation: the caller's lines go in, and the server's come out.
import ./checkpoint { Checkpoint }
import ./checkpointer { Checkpointer }
import ./duplicates { Resolver }
import ./merge { Entry, Merge }
import ./order
import ./output { Output }
import ./plan { Fingerprint, Plan }
import ./record { Fault, Record }
import ./sort_key { SortKey }
import ./watch { Watch }
import ./wire { Line, MergeError, Stop }

part told, promises

pub type Session {
  pub readonly plan: Plan,
  fingerprint: Fingerprint,
  merge: Merge,
  resolver: Resolver,
  watch: Watch,
  checkpointer: Checkpointer,
  sent_count: Int,  // including any before the checkpoint that the merge resumed from
}
  // The plan never changes, and each record's key and version are read by it.
  claim every method { identical(@plan, old @plan) }
  claim every entry in @merge.accepted { entry.record.is_keyed_by(@plan) }

  // No blank is ever accepted.
  claim every entry in @merge.accepted { not is_blank(entry.record.text) }

  // The checkpoint that it was resumed from never changes.
  claim every method { @merge.resumed_from == old @merge.resumed_from }

  // The declared policy is applied to all that leaves the merge, and holds nothing back at the end.
  claim @resolver.policy == @plan.duplicates and @resolver.taken == @merge.sent
  claim @plan.duplicates is :keep
    or @merge.sent.is_empty()
    or @resolver.is_holding()
    or @merge.is_between_keys()
    or @merge.is_finished()

  // Checkpoints are as declared, and the next would be for the latest key to be merged.
  claim @checkpointer.interval == @plan.checkpoint_every
  claim (@checkpointer.next_key is none)
    == (@plan.checkpoint_every is none or @merge.sent.is_empty())
  claim if @checkpointer.next_key is some(key) {
    @merge.sent.last() is some(last) and last.record.key == key
  }

  // A declared field stays unseen just until a record that has it is merged.
  claim every name: Text { @watch.fields.has(name) == @plan.declares(name) }
  claim every entry in @merge.accepted { entry.record.is_watched_by(@watch) }
  claim every field in 0..@watch.fields.size {
    @watch.unseen.has(field) == @is_absent_from(@merge.sent, field)
  }

  // Checkpoints only move forward.
  claim if @merge.resumed_from is some(place) {
    @checkpointer.last_key is some(key) and place.key <= key
  }
  claim if @checkpointer.last_key is some(key) {
    @merge.resumed_from?.key == key or (@checkpointer.next_key is some(next) and key <= next)
  }

// Starts or resumes a merge, and asks for every feed.
pub fn start(take agreed: Plan, edit output: Output) -> Session {
  proved require output.lines.is_empty()
  claim if agreed.resume is none { succeeds and result.merge.resumed_from is none }
  claim if succeeds {
    result.has_told(output.lines)
      and identical(result.plan, agreed)
      and checkpoint_count(output.lines) == 0
  }

  claim if succeeds {
    result.merge.accepted == []
      and result.merge.feeds.size == agreed.feeds
      and every i, feed in result.merge.feeds {
        feed.is_awaited() and result.received_count(i) == 0
      }
  }

  // It goes on from the token's checkpoint, and says so first.
  claim if checkpoint.declared_in(agreed) returns some(place) {
    succeeds
      and result.merge.resumed_from == place
      and output.lines.first() is some(:resumed(_, told_place))
      and told_place == place
  }

  resumed_from = checkpoint.declared_in(agreed)
  if resumed_from is some(place) {
    output.add(:resumed(agreed.allowance, place))
  } else {
    output.add(:ready(agreed.allowance))
  }

  for feed in 0..agreed.feeds {
    invariant every line in output.lines { line is :ready(_) | :resumed(_, _) | :need(_, _) }
    invariant records_since_checkpoint(output.lines) == 0
    invariant every i in 0..agreed.feeds {
      asked_count(output.lines, i) == if i < feed { agreed.allowance } else { 0 }
    }

    output.add(:need(feed, agreed.allowance))
  }

  Session {
    watch: Watch(agreed, resumed_from?.unseen),
    checkpointer: Checkpointer(agreed.checkpoint_every, resumed_from),
    sent_count: resumed_from?.sent_count else 0,
    merge: Merge(agreed.feeds, agreed.allowance, resumed_from),
    resolver: Resolver(agreed.duplicates),
    fingerprint: agreed.fingerprint(),
    plan: agreed,
  }
}

pub fn Session.receive(edit self, line: [u8], edit output: Output) {
  proved require @has_told(output.lines)
  claim if succeeds { @has_told(output.lines) }

  claim checkpoint_count(output.lines) == checkpoint_count(old output.lines)

  // A feed ends when the caller says so, and only then.
  claim if succeeds {
    every i, before in old @merge.feeds {
      if before.state is :open {
        (@merge.feeds[i].state is :ended)
          == (wire.parse_command(line, @merge.feeds.size) is :end(feed) and feed == i)
      } else {
        @merge.feeds[i].state == before.state
      }
    }
  }

  // A record that a feed may send is ignored only if it's blank, and no other line adds one.
  claim if succeeds {
    if wire.parse_command(line, @merge.feeds.size) is :record(feed, bytes)
        and (old @merge.feeds)[feed].state is not :stopped {
      (old @merge.feeds)[feed].may_send()
        and if is_blank(bytes) and bytes.size <= @plan.max_record_bytes {
          @has_passed_over(feed, old self, output.lines, old output.lines)
        } else {
          @has_judged(feed, bytes, old self, output.lines)
        }
    } else {
      @merge.accepted == old @merge.accepted and output.lines == old output.lines
    }
  }

  // Until it's stopped, a feed's records are numbered by its `record` lines, blank or not.
  claim if succeeds {
    every i, before in old @merge.feeds {
      @merge.feeds[i].record_count
        == before.record_count
          + if wire.parse_command(line, @merge.feeds.size) is :record(feed, _)
              and feed == i
              and @merge.feeds[i].state is not :stopped {
                1
              } else {
                0
              }
    }
  }

  // The caller is asked for no feed that the merge isn't waiting on.
  claim every i, feed in @merge.feeds {
    feed.is_awaited() or asked_count(output.lines, i) == asked_count(old output.lines, i)
  }

  // The merge only ends here for a line that isn't a command, or a record that wasn't asked for.
  claim if wire.parse_command(line, @merge.feeds.size) returns command {
    fails
      == (command is :record(feed, _)
        and (old @merge.feeds)[feed].state is not :stopped
        and not (old @merge.feeds)[feed].may_send())
  }

  match wire.parse_command(line, @merge.feeds.size) {
    :record(feed, bytes) => @receive_record(feed, bytes, edit output)
    :end(feed) => @merge.end(feed)
    :keep_alive => {}
  }
}

fn Session.receive_record(edit self, feed: Int, bytes: [u8], edit output: Output) {
  proved require 0 <= feed < @merge.feeds.size and @has_told(output.lines)
  spec source = (old @merge.feeds)[feed]
  claim checkpoint_count(output.lines) == checkpoint_count(old output.lines)
  claim fails == (source.state is not :stopped and not source.may_send())
  claim if succeeds { @has_told(output.lines) }
  claim @merge.feeds.size == old @merge.feeds.size and every i, before in old @merge.feeds {
    @merge.feeds[i].state == before.state
      or (before.state is :open and @merge.feeds[i].state is :stopped)
  }

  claim if not source.may_send() {
    @merge.accepted == old @merge.accepted and output.lines == old output.lines
  } else if is_blank(bytes) and bytes.size <= @plan.max_record_bytes {
    @has_passed_over(feed, old self, output.lines, old output.lines)
  } else {
    @has_judged(feed, bytes, old self, output.lines)
  }

  claim every i, before in old @merge.feeds {
    @merge.feeds[i].record_count
      == before.record_count
        + if succeeds and i == feed and @merge.feeds[i].state is not :stopped { 1 } else { 0 }
  }

  claim every i, other in @merge.feeds {
    other.is_awaited() or asked_count(output.lines, i) == asked_count(old output.lines, i)
  }

  match @merge.feeds[feed].state {
    :stopped => return  // The caller may have sent this before it heard of the stop.
    :ended => fail MergeError { reason: :not_allowed, message: "feed {feed} has already ended" }
    :open => if not @merge.feeds[feed].may_send() {
      fail MergeError { reason: :not_allowed, message: "feed {feed} has used up its allowance" }
    }
  }

  if record.is_passed_over(bytes, @plan) {
    if @merge.pass_over(feed) { output.add(:need(feed, @merge.full_allowance)) }
    return
  }

  number = @merge.feeds[feed].record_count + 1
  fault = @accept_or_stop(feed, bytes) else return
  is_behind_checkpoint = @merge.feeds[feed].refused_key is some(key) and @checkpointer.covers(key)
  output.add(:stopped(Stop { feed, number, bytes, fault, is_behind_checkpoint }))
}

// Gives the merge a feed's next record, or else stops the feed and returns why.
inline fn Session.accept_or_stop(edit self, feed: Int, bytes: [u8]) -> Fault? {
  proved require 0 <= feed < @merge.feeds.size and @merge.feeds[feed].may_send()
  proved require not record.is_passed_over(bytes, @plan)

  parsed = record.parse(bytes, @plan, @watch) catch fault {
    @merge.stop(feed, refused_key: none)
    return fault
  }

  message: Text = match @merge.offer(feed, parsed) {
    :accepted => return none
    :stepped_backward => "it sorts before record {@merge.feeds[feed].last_number}"
    :not_after_checkpoint => "it doesn't sort after the checkpoint's key"
  }

  Fault { reason: :out_of_order, message }
}

pub type Progress = moved | waiting | finished

// Moves the merge on by one record. Call it until it's waiting, before each line is received. Its
// steps are `inline`, since they run for every record.
pub fn Session.advance(edit self, edit output: Output) -> Progress {
  proved require @has_told(output.lines)
  claim if succeeds { @has_told(output.lines) }

  // A step merges one record, and only a combined record that's too large can make it fail.
  claim if succeeds {
    @merge.sent.size == old @merge.sent.size + if result is :moved { 1 } else { 0 }
  }

  claim fails
    == (@merge.sent.size > old @merge.sent.size and @resolver.is_over(@plan.max_record_bytes))

  // The merge only waits on a feed, and the caller has been asked for more of each that it waits
  // on.
  claim if succeeds and result is :waiting {
    @merge.feeds.any(feed => feed.is_awaited()) and every i, feed in @merge.feeds {
      if feed.is_awaited() { asked_count(output.lines, i) > @received_count(i) }
    }
  }

  // Only the caller's lines end a feed, or add a record.
  claim @merge.accepted == old @merge.accepted
  claim every i, before in old @merge.feeds {
    @merge.feeds[i].state == before.state and @merge.feeds[i].record_count == before.record_count
  }

  // The caller is asked for no feed that the merge isn't waiting on.
  claim every i, feed in @merge.feeds {
    feed.is_awaited() or asked_count(output.lines, i) == asked_count(old output.lines, i)
  }

  // A checkpoint is sent just where one belongs, even if the next key then ends the merge.
  claim checkpoint_count(output.lines)
    == checkpoint_count(old output.lines)
      + if (old self).owes_checkpoint(old output.lines) { 1 } else { 0 }

  // A merge that runs to its end says `done`, unless a feed was stopped or a field is unseen.
  claim if succeeds and result is :finished {
    @merge.is_finished()
      and not @resolver.is_holding()
      and output.lines.last() is some(line)
      and @is_summary(line)
  }

  if @merge.is_waiting() { return :waiting }

  @finish_key(edit output)
  @send_due_checkpoint(edit output)
  if @merge.is_finished() {
    @summarize(edit output)
    return :finished
  }

  @merge_next(edit output)
  :moved
}

// Sends the record that's held back for the latest key, once no duplicate of it can follow.
inline fn Session.finish_key(edit self, edit output: Output) {
  proved require @has_told(output.lines)
  claim @has_told(output.lines) and identical(@merge, old @merge)
  claim @resolver.is_holding()
    == ((old @resolver).is_holding() and not @merge.is_between_keys() and not @merge.is_finished())
  claim @owes_checkpoint(output.lines) == (old self).owes_checkpoint(old output.lines)
  claim checkpoint_count(output.lines) == checkpoint_count(old output.lines)
  claim every i in 0..@merge.feeds.size {
    asked_count(output.lines, i) == asked_count(old output.lines, i)
  }

  key = @resolver.held_key() else return
  if not @merge.is_past(key) and not @merge.is_finished() { return }
  if @resolver.finish_group() is some(entry) { @send(entry, edit output) }
}

// Sends a checkpoint if one belongs here. A feed may yet step back to its key, and that stop then
// warns of it.
inline fn Session.send_due_checkpoint(edit self, edit output: Output) {
  proved require @has_told(output.lines)
  proved require not (@merge.is_between_keys() and @resolver.is_holding())
  claim @has_told(output.lines)
  claim identical(@merge, old @merge) and identical(@resolver, old @resolver)
  claim if (old self).owes_checkpoint(old output.lines) {
    checkpoint_count(output.lines) == checkpoint_count(old output.lines) + 1
      and output.lines.last() is some(:checkpoint(place, _))
      and @merge.sent.last()?.record.key == place.key
      and @has_noted_unseen(place)
  } else {
    checkpoint_count(output.lines) == checkpoint_count(old output.lines)
  }

  claim every i in 0..@merge.feeds.size {
    asked_count(output.lines, i) == asked_count(old output.lines, i)
  }

  key = @checkpointer.due_key(@sent_count) else return
  if not @merge.is_past(key) or @merge.rules_out_checkpoint(key) { return }

  place = @checkpoint_at(key)
  output.add(:checkpoint(place, @fingerprint))
  @checkpointer.note_sent(place)

  // This part of `has_told` is quicker to prove by itself.
  prove @has_told_checkpoints(output.lines)
}

// Hands the merge's next record to the policy for duplicates, and asks for its feed if that ran
// dry.
inline fn Session.merge_next(edit self, edit output: Output) {
  proved require @has_told(output.lines) and not @merge.is_waiting() and not @merge.is_finished()
  proved require not (@merge.is_between_keys() and @resolver.is_holding())
  claim if succeeds { @has_told(output.lines) }
  claim @merge.sent.size == old @merge.sent.size + 1
  claim fails == @resolver.is_over(@plan.max_record_bytes)
  claim @merge.accepted == old @merge.accepted
  claim every i, before in old @merge.feeds {
    @merge.feeds[i].state == before.state and @merge.feeds[i].record_count == before.record_count
  }

  claim checkpoint_count(output.lines) == checkpoint_count(old output.lines)
  claim every i, feed in @merge.feeds {
    feed.is_awaited() or asked_count(output.lines, i) == asked_count(old output.lines, i)
  }

  step = @merge.next() else panic("the merge is neither waiting nor finished")
  feed = step.entry.feed

  // This record sorts after every checkpoint's key, since none of them counts it as used.
  prove every line in output.lines {
    if line is :checkpoint(place, _) { step.entry.record.key > place.key }
  }

  prove if @checkpointer.next_key is some(key) { key <= step.entry.record.key }
  prove @merge.sent.last() is some(last) and last.record.key == step.entry.record.key

  @watch.mark_seen(step.entry.record.new_fields)
  @checkpointer.note_merged(step.entry.record.key)
  if @resolver.add(take step.entry, @plan) is some(kept) { @send(kept, edit output) }

  // Without this step, the search for the proof of the grants only just succeeds.
  prove every i in 0..@merge.feeds.size {
    asked_count(output.lines, i) == asked_count(old output.lines, i)
  }

  if step.has_granted { output.add(:need(feed, @merge.full_allowance)) }

  // The parts of `has_told` are much quicker to prove one at a time.
  prove @has_told_grants(output.lines)
  prove @has_told_stops(output.lines)
  prove @has_told_records(output.lines)
  prove @has_told_checkpoints(output.lines)
}

fn Session.checkpoint_at(self, key: SortKey) -> Checkpoint {
  proved require @checkpointer.next_key == key and @merge.has_passed(key)
  claim result.key == key and result.sent_count == @sent_count
  claim @merge.is_divided_by(result) and @has_noted_unseen(result)

  used_counts = @merge.feeds.map(feed => feed.used_count)
  blank_count = used_counts.sum() - @merge.merged_count
  place = Checkpoint {
    sent_count: @sent_count,
    used_counts,
    key,
    blank_count,
    unseen: @watch.unseen_bits(),
  }

  proof merge.is_divided_between_keys(@merge, place)
  place
}

fn Session.send(edit self, entry: Entry, edit output: Output) {
  output.add(:record(entry.feed, entry.record.text))
  @sent_count += 1
}

fn Session.summarize(self, edit output: Output) {
  proved require @merge.is_finished()
  claim output.lines.last() is some(line)
    and output.lines == old output.lines + [line]
    and @is_summary(line)

  var stopped_feeds = List<Int>()
  for number, feed in @merge.feeds {
    if feed.state is :stopped { stopped_feeds.push(number) }
  }

  prove stopped_feeds
    == range_list(0, @merge.feeds.size).filter(i => @merge.feeds[i].state is :stopped)

  accepted_count = @merge.merged_count  // They have all gone out by now.
  unseen_fields: List<Text> = if accepted_count == 0 { [] } else { @watch.unseen_names() }
  if stopped_feeds.is_empty() and unseen_fields.is_empty() {
    output.add(:done(accepted_count, @sent_count))
  } else {
    output.add(:incomplete(accepted_count, @sent_count, stopped_feeds, unseen_fields))
  }
}
