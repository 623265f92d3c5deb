// The lines of the protocol.
import json
import ./checkpoint { Checkpoint }
import ./plan { Fingerprint, Plan }
import ./record { Fault }

const max_feed_digits = 4

// How much of a record is quoted when it stops its feed.
pub const max_excerpt_bytes = 1024

// The most that a line has before its record.
pub const max_prefix_bytes = "record ".size + max_feed_digits + " ".size

// This much of a line shows its feed and whether its record is too large, and quotes that record.
pub fn max_line_bytes(agreed: Plan) -> Size {
  max_prefix_bytes + max(agreed.max_record_bytes, max_excerpt_bytes)
}

// Why a merge can't go on.
pub type ErrorReason =
  | bad_declaration
  | bad_line
  | not_allowed
  | combined_too_large
  | busy
  | idle
  | shutting_down
  | closed

// This failure ends the merge, and the caller gets it as its last line.
pub data MergeError { reason: ErrorReason, message: Text }

pub fn parse_declaration(line: [u8]) -> Plan {
  declaration = line.strip_prefix("merge ") else fail MergeError {
    reason: :bad_line,
    message: "the first line has to be: merge DECLARATION",
  }

  plan.parse(declaration) catch e {
    fail MergeError { reason: :bad_declaration, message: e.message }
  }
}

pub type Command = record(feed: Int, bytes: [u8]) | end(feed: Int) | keep_alive

// Reads any line after the declaration.
pub fn parse_command(line: [u8], feed_count: Int) -> Command {
  claim if succeeds and result is :record(feed, _) | :end(feed) { 0 <= feed < feed_count }

  // A command is for the feed that its line names, and a record is all the rest of the line.
  claim if succeeds {
    match result {
      :keep_alive => line.is_empty()
      :end(feed) => line.starts_with("end ") and value_of_digits(line[4..], 10) == feed
      :record(feed, bytes) => line.starts_with("record ")
        and line[7..].cut(' ') is (digits, some(rest))
        and value_of_digits(digits, 10) == feed
        and rest == bytes
    }
  }

  if line.is_empty() { return :keep_alive }
  if line.strip_prefix("end ") is some(feed) { return :end(parse_feed(feed, feed_count)) }
  if line.strip_prefix("record ") is some(rest) and rest.cut(' ') is (feed, some(bytes)) {
    return :record(parse_feed(feed, feed_count), bytes)
  }

  fail MergeError { reason: :bad_line, message: "expected: record FEED JSON, or: end FEED" }
}

fn parse_feed(digits: [u8], feed_count: Int) -> Int {
  if digits.size <= max_feed_digits
      and digits.parse_digits(10) is some(feed)
      and feed < feed_count {
    return Int(feed)
  }

  fail MergeError { reason: :bad_line, message: "a feed's number has to be 0 to {feed_count - 1}" }
}

// The record that stopped a feed, which is named by its `number` in that feed.
pub data Stop { feed: Int, number: Int, bytes: [u8], fault: Fault, is_behind_checkpoint: Bool }

// What the server may say.
pub type Line =
  | ready(allowance: Int)
  | resumed(allowance: Int, place: Checkpoint)  // in place of `ready`
  | need(feed: Int, count: Int)
  | record(feed: Int, text: Str)
  | stopped(Stop)
  | checkpoint(place: Checkpoint, fingerprint: Fingerprint)
  | done(accepted_count: Int, sent_count: Int)
  | incomplete(accepted_count: Int, sent_count: Int, stopped_feeds: [Int], unseen_fields: [Text])
  | error(reason: ErrorReason, message: Str)

pub fn Line.text(self) -> Text {
  claim if self is :need(feed, count) { result == "need {feed} {count}\n" }
  claim if self is :record(feed, text) { result == "record {feed} {text}\n" }
  claim if self is :stopped(stop) { result.starts_with("stopped {stop.feed} ") }
  claim result.starts_with("checkpoint") == (self is :checkpoint(_, _))
  claim result.starts_with("done") == (self is :done(_, _))
  claim result.starts_with("incomplete") == (self is :incomplete(_, _, _, _))

  match self {
    :ready(allowance) => "ready {json.object().put("allowance", allowance).finish()}\n"
    :resumed(allowance, place) =>
      "ready {with_counts(json.object().put("allowance", allowance), place).finish()}\n"
    :need(feed, count) => "need {feed} {count}\n"
    :record(feed, text) => "record {feed} {text}\n"
    :stopped(stop) => "stopped {stop.feed} {stop.details()}\n"
    :checkpoint(place, fingerprint) => "checkpoint {with_counts(json.object(), place).text("token", place.token(fingerprint)).finish()}\n"
    :done(accepted, sent) => "done {counts(accepted, sent).finish()}\n"
    :incomplete(accepted, sent, stopped, unseen) =>
      "incomplete {with_causes(counts(accepted, sent), stopped, unseen).finish()}\n"
    :error(reason, message) =>
      "error {json.object().text("reason", reason.name).text("message", message).finish()}\n"
  }
}

fn Stop.details(self) -> Text {
  fields = json.object()
    .put("record", @number)
    .text("reason", @fault.reason.name)
    .text("message", @fault.message)
    .text("text", @bytes.first_items(max_excerpt_bytes).trim_partial_char().utf8_lossy())
  if @is_behind_checkpoint {
    fields.put("behind_checkpoint", true).finish()
  } else {
    fields.finish()
  }
}

fn counts(accepted: Int, sent: Int) -> json.Writer {
  json.object().put("accepted", accepted).put("sent", sent)
}

fn with_counts(take fields: json.Writer, place: Checkpoint) -> json.Writer {
  fields.put("sent", place.sent_count).ints("used", place.used_counts)
}

fn with_causes(take fields: json.Writer, stopped: [Int], unseen: [Text]) -> json.Writer {
  with_stops = fields.ints("stopped", stopped)
  if unseen.is_empty() { with_stops } else { with_stops.texts("unseen", unseen) }
}
