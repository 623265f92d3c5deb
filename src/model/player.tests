// The caller for drawn merges. Unlike those in ../caller.tests, it talks straight to a session, a
// line at a time, so that it can interleave its feeds in any way and check each `need` as it comes.
import json
import ../caller { token_in, whole_number }
import ../output { Output }
import ../plan
import ../session
import ./drawn { Sent, Setup, own_lines }
import ./expected { Mark, Outcome, Stop, Timing }

// One feed of the caller. It goes on sending after it has been stopped, as if it hadn't heard yet.
data Source {
  records: List<Sent>,
  sent_count: Int = 0,
  asked_count: Int = 0,
  returned_count: Int = 0,
  has_ended: Bool = false,
  is_stopped: Bool = false,
}

fn Source.is_asked(self) -> Bool { not @has_ended and @sent_count < @asked_count }

fn Source.can_end(self) -> Bool { not @has_ended and @sent_count == @records.size }

fn Source.next_line(edit self, feed: Int) -> Text {
  sent = @records.get(@sent_count) else {
    @has_ended = true
    return "end {feed}"
  }

  @sent_count += 1
  sent.line()
}

// A feed is only asked once it has used up its allowance, and the merge is waiting on it.
fn Source.hear_need(edit self, count: Int, setup: Setup) {
  expect not @has_ended and not @is_stopped and @sent_count == @asked_count
  expect count == setup.allowance
  if setup.policy is :keep {
    expect @returned_count == @records[..@sent_count].count(sent => sent.blank is none)
  }

  @asked_count += count
}

// All that a caller knows after one merge. The model predicts the outcome, given the timing.
pub data Run {
  outcome: Outcome = Outcome {},
  start: Mark? = none,  // what a resumed merge's `ready` says
  tokens: List<Text> = [],
  turns: List<Int> = [],
}

pub fn Run.timing(self) -> Timing { Timing { turns: @turns, start: @start } }

// Plays that caller. `choices` picks which of the feeds that may send goes next.
pub fn play(setup: Setup, input: [Sent], choices: [u8], resume: Text? = none) -> Run {
  var sources = List.filled_by(3, feed => Source { records: own_lines(input, feed) })
  var run = Run {}, output = Output()
  var server = session.start(plan.parse(setup.declaration(resume)), edit output)
  loop {
    while server.advance(edit output) is :moved {}
    for line in output.unsent.lines() { run.hear(line, setup, edit sources) }
    output.mark_sent()
    if not run.outcome.summary.is_empty() {
      expect (run.start is none) == (resume is none)
      run.outcome.stops.sort_by(stop => stop.feed)
      return run
    }

    // The merge is waiting, so some feed that it would listen to has to have permission to send.
    expect sources.any(source => source.is_asked() and not source.is_stopped)

    ready = [0, 1, 2].filter(
      feed => sources[feed].is_asked() or (setup.ends_early and sources[feed].can_end())
    )
    feed = ready[Int(choices.get(run.turns.size) else 0) % ready.size]
    run.turns.push(feed)
    server.receive(sources[feed].next_line(feed), edit output)
  }
}

fn Run.hear(edit self, line: Str, setup: Setup, edit sources: List<Source>) {
  expect @outcome.summary.is_empty()
  match line.words().list() {
    ["ready", fields] => if fields.contains("used") { @start = json.decode<Mark>(fields) }
    ["need", feed, count] => sources[whole_number(feed)].hear_need(whole_number(count), setup)
    ["record", feed, ..] => {
      sources[whole_number(feed)].returned_count += 1
      @outcome.records.push(line)
    }
    ["checkpoint", fields] => {
      mark = json.decode<Mark>(fields)
      expect mark.sent == (@start?.sent else 0) + @outcome.records.size
      @outcome.marks.push(mark)
      @tokens.push(token_in(line) else panic("no token"))
    }
    ["stopped", feed, ..] => {
      sources[whole_number(feed)].is_stopped = true
      @outcome.stops.push(read_stop(whole_number(feed), line.trim_prefix("stopped {feed} ")))
    }
    else => @outcome.summary = line
  }
}

fn read_stop(feed: Int, fields: Str) -> Stop {
  details = json.parse(fields)
  Stop {
    feed,
    number: details.at("record").int(),
    reason: details.at("reason").text(),
    text: details.at("text").text(),
    before: details.at("message").text().strip_prefix("it sorts before record ")?.to_int(),
    is_behind: details.root().get("behind_checkpoint") is not none,
  }
}
