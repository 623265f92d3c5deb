// A caller for worked examples, which sends all of its lines at once to the real main.
import json
import server/scenarios { write_bytes }
import ./main

// Declares feeds that are sorted by id, with more settings such as `,"allowance":1`, and sends the
// lines all at once. Returns the server's lines after `ready`.
pub fn converse(feeds: Int, settings: Str, lines: [Text]) -> List<Text> {
  declaration =
    "merge \{\"feeds\":{feeds},\"key\":[\{\"field\":\"id\",\"ordering\":\"number\"}]{settings}}"
  var heard = List<Text>()
  scenarios.run(main.main, settings: ["--listen", "127.0.0.1:8090"], () => {
    reply = write_bytes("a", "{declaration}\n{lines.join("\n")}\n", 1s)
    heard = reply.bytes().utf8_lossy().lines()[1..].map(line => "{line}")
  })

  heard
}

// Sends each feed and then its `end`. Requests are left out of what's returned.
pub fn merge(settings: Str, feeds: [List<Text>]) -> List<Text> {
  var lines = List<Text>()
  for feed, records in feeds {
    for text in records { lines.push("record {feed} {text}") }
    lines.push("end {feed}")
  }

  converse(feeds.size, settings, lines).filter(line => not line.starts_with("need "))
}

pub fn id(number: Int) -> Text { "\{\"id\":{number}}" }

pub fn ids(numbers: [Int]) -> List<Text> { numbers.map(number => id(number)) }

// The setting that resumes from the first checkpoint among these lines.
pub fn resuming_first(heard: [Text]) -> Text {
  line = heard.first_where(one => one.starts_with("checkpoint ")) else panic("no checkpoint")
  ",\"resume\":{json.parse(line.trim_prefix("checkpoint ")).at("token").json()}"
}
