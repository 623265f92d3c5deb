// The callers for worked examples. All three talk to the real main, on a simulated network, and
// differ only in when they send:
// - `send_lines` sends just the lines that it's given, at once, whether or not they're allowed.
// - `send_feeds` sends each feed whole, in the order of their numbers. It suits most examples.
// - `answer_needs` sends only what it's asked for, so a feed may be longer than the allowance.
import json
import server/scenarios { write_bytes }
import ./main

// Declares feeds that are sorted by id, with more settings such as `,"allowance":1`.
pub fn declaration(feeds: Int, settings: Str = "") -> Text {
  "merge \{\"feeds\":{feeds},\"key\":[\{\"field\":\"id\",\"ordering\":\"number\"}]{settings}}"
}

// The setting that resumes from a checkpoint.
pub fn resuming(token: Str) -> Text { ",\"resume\":\"{token}\"" }

pub fn id(number: Int) -> Text { "\{\"id\":{number}}" }

pub fn ids(numbers: [Int]) -> List<Text> { numbers.map(number => id(number)) }

// The token, if this is a `checkpoint` line.
pub fn token_in(line: Str) -> Text? {
  json.parse(try line.strip_prefix("checkpoint ")).at("token").text()
}

pub data Heard {
  opening: List<Text> = [],  // `ready`, and the first `need` for each feed
  lines: List<Text> = [],    // the rest, with each checkpoint's token taken out
  tokens: List<Text> = [],
}

fn Heard.add(edit self, line: Str) {
  is_first_need = @lines.is_empty() and line.starts_with("need {@opening.size - 1} ")
  if line.starts_with("ready ") or is_first_need {
    @opening.push(line)
  } else if token_in(line) is some(token) {
    @lines.push(line.replace(",\"token\":\"{token}\"", ""))
    @tokens.push(token)
  } else {
    @lines.push(line)
  }
}

pub fn with_server(scene: fn()) {
  scenarios.run(main.main, settings: ["--listen", "127.0.0.1:8090"], scene)
}

// Sends lines on the named connection, and returns the lines that arrive within a second. If the
// server closes the connection, the last of them is "(closed)".
pub fn exchange(connection: Str, lines: [Text]) -> List<Text> {
  reply = write_bytes(connection, lines.map(line => "{line}\n").join(""), 1s)
  text = reply.bytes().utf8_lossy() + if reply.is_closed() { "(closed)" } else { "" }
  text.lines().map(line => "{line}")
}

pub fn send_lines(first_line: Str, lines: [Text]) -> Heard {
  var heard = Heard {}
  with_server(
    () => for line in exchange("a", ["{first_line}"] + lines) {
      if line != "(closed)" { heard.add(line) }
    }
  )

  heard
}

pub fn send_feeds(settings: Str, feeds: [List<Text>]) -> Heard {
  var lines = List<Text>()
  for feed, records in feeds { lines += lines_of(feed, records) }
  send_lines(declaration(feeds.size, settings), lines)
}

// Answers each `need` in full, in the order that they came, and leaves them out of what's heard.
pub fn answer_needs(settings: Str, feeds: [List<Text>]) -> Heard {
  var heard = Heard {}, unsent = List.filled_by(feeds.size, feed => lines_of(feed, feeds[feed]))
  with_server(() => {
    var answers: List<Text> = [declaration(feeds.size, settings)]
    loop {
      expect not answers.is_empty()  // The merge is waiting, so it has to have asked for something.
      for line in exchange("a", replace(edit answers, [])) {
        match line.words().list() {
          ["(closed)"] => return
          ["need", feed, count] => {
            edit rest = unsent[whole_number(feed)]
            asked = copy rest.first_items(whole_number(count))
            rest.remove_range(0, asked.size)
            answers += asked
          }
          else => heard.add(line)
        }
      }
    }
  })

  heard
}

// All that a caller sends for one feed.
fn lines_of(feed: Int, records: [Text]) -> List<Text> {
  records.map(text => "record {feed} {text}") + ["end {feed}"]
}

pub fn whole_number(text: Str) -> Int { text.to_int() else panic("not a number") }
