// The lines of the protocol.
import json
import ./plan { Plan }
import ./record { Fault }

const max_feed_digits = 4

// How much of a record is quoted when it stops its feed.
pub const max_excerpt_bytes = 1024

// The most that a line has before its record.
pub const max_prefix_bytes = "record ".size + max_feed_digits + " ".size

// Why a merge can't go on.
pub type ErrorReason =
  | bad_declaration
  | bad_line
  | not_allowed
  | combined_too_large
  | busy
  | idle
  | shutting_down
  | closed

// This failure ends the merge, and the caller gets it as its last line.
pub data MergeError { reason: ErrorReason, message: Text }

pub fn parse_declaration(line: [u8]) -> Plan {
  declaration = line.strip_prefix("merge ") else fail MergeError {
    reason: :bad_line,
    message: "the first line has to be: merge DECLARATION",
  }

  plan.parse(declaration) catch e {
    fail MergeError { reason: :bad_declaration, message: e.message }
  }
}

pub type Command = record(feed: Int, bytes: [u8]) | end(feed: Int) | keep_alive

// Reads any line after the declaration.
pub fn parse_command(line: [u8], feed_count: Int) -> Command {
  if line.is_empty() { return :keep_alive }
  if line.strip_prefix("end ") is some(feed) { return :end(parse_feed(feed, feed_count)) }
  if line.strip_prefix("record ") is some(rest) and rest.cut(' ') is (feed, some(bytes)) {
    return :record(parse_feed(feed, feed_count), bytes)
  }

  fail MergeError { reason: :bad_line, message: "expected: record FEED JSON, or: end FEED" }
}

fn parse_feed(digits: [u8], feed_count: Int) -> Int {
  if digits.size <= max_feed_digits
      and digits.parse_digits(10) is some(feed)
      and feed < feed_count {
    return Int(feed)
  }

  fail MergeError { reason: :bad_line, message: "a feed's number has to be 0 to {feed_count - 1}" }
}

pub fn ready_line(agreed: Plan) -> Text {
  "ready {json.object().put("allowance", Int(agreed.allowance)).finish()}\n"
}

pub fn need_line(feed: Int, count: Int) -> Text { "need {feed} {count}\n" }

pub fn record_line(feed: Int, text: Str) -> Text { "record {feed} {text}\n" }

// Names the offending record by its place in its feed, and quotes its start.
pub fn stopped_line(feed: Int, number: Int, bytes: [u8], fault: Fault) -> Text {
  details = json.object()
    .put("record", number)
    .text("reason", fault.reason.name)
    .text("message", fault.message)
    .text("text", bytes.first_items(max_excerpt_bytes).trim_partial_char().utf8_lossy())

  "stopped {feed} {details.finish()}\n"
}

// The last line of a merge that ran to its end.
pub fn summary_line(accepted_count: Int, sent_count: Int, stopped_feeds: [Int]) -> Text {
  counts = json.object().put("accepted", accepted_count).put("sent", sent_count)
  if stopped_feeds.is_empty() { return "done {counts.finish()}\n" }
  "incomplete {counts.ints("stopped", stopped_feeds).finish()}\n"
}

pub fn error_line(reason: ErrorReason, message: Str) -> Text {
  "error {json.object().text("reason", reason.name).text("message", message).finish()}\n"
}
