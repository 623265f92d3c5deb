// Whole merges with checkpoints, and resuming from them, as their caller sees them.
import json
import ./output { Output }
import ./session
import ./wire { MergeError }

// Declares feeds that are sorted by id, with more settings such as `,"allowance":1`.
fn declare(feeds: Int, settings: Str) -> Text {
  "merge \{\"feeds\":{feeds},\"key\":[\{\"field\":\"id\",\"ordering\":\"number\"}]{settings}}"
}

fn ids(numbers: [Int]) -> List<Text> { numbers.map(id => "\{\"id\":{id}}") }

// The server's lines, without requests, feed numbers on records, or tokens, which are kept apart.
data Heard { lines: List<Text> = [], tokens: List<Text> = [] }

fn Heard.add(edit self, line: Str) {
  match line.words().list() {
    ["need", ..] => {}
    ["record", feed, ..] => @lines.push(line.trim_prefix("record {feed} "))
    ["checkpoint", fields] => {
      token = json.parse(fields).at("token").text()
      @lines.push(line.replace(",\"token\":\"{token}\"", ""))
      @tokens.push(token)
    }
    else => @lines.push(line)
  }
}

// Plays a caller that answers each request in full, in the order that they came.
fn run(declaration: Str, feeds: [List<Text>]) -> Heard {
  var output = Output(), heard = Heard {}
  play(declaration, feeds, edit output) catch MergeError(e) {
    output.add(:error(e.reason, e.message))
  }

  for line in output.unsent.lines() { heard.add(line) }
  heard
}

fn play(declaration: Str, feeds: [List<Text>], edit output: Output) {
  var server = session.start(wire.parse_declaration(declaration), edit output)
  var replies = Deque<Text>(), asked_counts = List.filled(feeds.size, 0), heard_bytes = 0
  loop {
    progress = server.advance(edit output)
    if progress is :finished { return }
    if progress is :moved { continue }

    for line in output.unsent[heard_bytes..].lines() {
      ["need", feed_text, count_text] = line.words().list() else continue
      feed = feed_text.to_int() else panic("not a feed")
      for _ in 0..(count_text.to_int() else panic("not a count")) {
        text = feeds[feed].get(asked_counts[feed]) else {
          replies.push_back("end {feed}")
          break
        }

        replies.push_back("record {feed} {text}")
        asked_counts[feed] += 1
      }
    }

    heard_bytes = output.unsent.size
    server.receive(replies.pop_front() else panic("nothing was asked for"), edit output)
  }
}

fn run_ties(settings: Str) -> Heard {
  run(declare(2, `,"checkpoint_every":2` + settings), [ids([1, 3, 3, 6]), ids([2, 3, 5, 7])])
}

test "checkpoints go between keys, whatever the allowance" {
  allowance = each(1, 2, 64)
  heard = run_ties(",\"allowance\":{allowance}")
  expect heard.lines == [
    "ready \{\"allowance\":{allowance}}",
    `{"id":1}`,
    `{"id":2}`,
    `checkpoint {"sent":2,"used":[1,1]}`,
    `{"id":3}`,
    `{"id":3}`,
    `{"id":3}`,
    `checkpoint {"sent":5,"used":[3,2]}`,
    `{"id":5}`,
    `{"id":6}`,
    `checkpoint {"sent":7,"used":[4,3]}`,
    `{"id":7}`,
    `done {"accepted":8,"sent":8}`,
  ]
  expect heard.tokens == run_ties("").tokens
}

const summing = `,"duplicates":"combine","rules":{"n":"sum"},"checkpoint_every":1`

// The first feed's third record has this for its `n`.
fn summed_feeds(third: Str) -> List<List<Text>> {
  [
    [`{"id":1,"n":1}`, `{"id":2,"n":1}`, "\{\"id\":2,\"n\":{third}}", `{"id":4,"n":1}`],
    [`{"id":1,"n":10}`, `{"id":2,"n":10}`, `{"id":3,"n":10}`],
  ]
}

test "there's no checkpoint that mending a stopped feed could spoil, whenever the stop is said" {
  (allowance, stop_at) = each((64, 1), (1, 3))
  var lines = run(declare(2, "{summing},\"allowance\":{allowance}"), summed_feeds(`"x"`)).lines
  expect lines.remove(stop_at).starts_with(`stopped 0 {"record":3,"reason":"bad_value"`)
  expect lines[1..] == [
    `{"id":1,"n":11}`,
    `checkpoint {"sent":1,"used":[1,1]}`,
    `{"id":2,"n":11}`,
    `{"id":3,"n":10}`,
    `incomplete {"accepted":5,"sent":3,"stopped":[0]}`,
  ]
}

const growing: List<Text> = [`{"id":1}`, `{"id":2,"a":"xxxxxxxxxx"}`, `{"id":2,"b":"yyyyyyyyyy"}`]

fn run_too_large() -> Heard {
  run(declare(1, `,"duplicates":"combine","max_record_bytes":30,"checkpoint_every":1`), [growing])
}

test "a checkpoint comes before the key whose combined record is too large" {
  expect run_too_large().lines[1..] == [
    `{"id":1}`,
    `checkpoint {"sent":1,"used":[1]}`,
    `error {"reason":"combined_too_large","message":"record 3 of feed 0 takes its combined record over 30 bytes"}`,
  ]
}

fn resuming(token: Str) -> Text { ",\"resume\":\"{token}\"" }

test "a resumed merge goes on with its counts, and asks even for a feed that had ended" {
  declaration = declare(2, `,"checkpoint_every":2` + resuming(run_ties("").tokens[1]))
  heard = run(declaration, [ids([6]), ids([5, 7])])
  expect heard.lines == [
    `ready {"allowance":64,"sent":5,"used":[3,2]}`,
    `{"id":5}`,
    `{"id":6}`,
    `checkpoint {"sent":7,"used":[4,3]}`,
    `{"id":7}`,
    `done {"accepted":8,"sent":8}`,
  ]

  again = run(declare(2, `,"checkpoint_every":2` + resuming(heard.tokens[0])), [[], ids([7])])
  expect again.lines
    == [`ready {"allowance":64,"sent":7,"used":[4,3]}`, `{"id":7}`, `done {"accepted":8,"sent":8}`]
}

test "a feed that's resumed too early is stopped" {
  id = each(1, 3)
  declaration = declare(2, `,"checkpoint_every":1` + resuming(run_ties("").tokens[1]))
  expect run(declaration, [ids([id, 6]), ids([5, 7])]).lines[1..] == [
    `stopped 0 {"record":4,"reason":"out_of_order",`
      + `"message":"it doesn't sort after the checkpoint's key","text":"{\"id\":`
      + "{id}}\",\"behind_checkpoint\":true}",
    `{"id":5}`,
    `{"id":7}`,
    `incomplete {"accepted":7,"sent":7,"stopped":[0]}`,
  ]
}

test "a mended feed is merged as if it had never been stopped" {
  token = run(declare(2, summing), summed_feeds(`"x"`)).tokens[0]
  rest = summed_feeds("5").map(records => copy records[1..])
  expect run(declare(2, summing + resuming(token)), rest).lines[1..] == [
    `{"id":2,"n":16}`,
    `checkpoint {"sent":2,"used":[3,2]}`,
    `{"id":3,"n":10}`,
    `checkpoint {"sent":3,"used":[3,3]}`,
    `{"id":4,"n":1}`,
    `done {"accepted":7,"sent":4}`,
  ]
}

test "a combined record that was too large fits once the limit is raised, and not before" {
  broken = run_too_large()
  settings = `,"duplicates":"combine"` + resuming(broken.tokens[0])
  rest = [copy growing[1..]]
  expect run(declare(1, settings + `,"max_record_bytes":30`), rest).lines[1..] == broken.lines[3..]
  expect run(declare(1, settings + `,"max_record_bytes":100`), rest).lines[1..]
    == [`{"id":2,"a":"xxxxxxxxxx","b":"yyyyyyyyyy"}`, `done {"accepted":3,"sent":2}`]
}

fn is_refused(declaration: Str, word: Str) -> Bool {
  run(declaration, []).lines is [line]
    and line.starts_with(`error {"reason":"bad_declaration"`)
    and line.contains(word)
}

test "a token is only accepted undamaged, and for a declaration that means the same" {
  token = run_ties("").tokens[0]
  same = declare(2, resuming(token))
  expect is_refused(declare(3, resuming(token)), "mismatch")
  expect is_refused(same.replace(`"number"`, `"number","direction":"descending"`), "mismatch")
  expect is_refused(declare(2, `,"duplicates":"newest"` + resuming(token)), "mismatch")

  middle = token.size / 2
  changed = "{token[..middle]}{if token[middle] == 'A' { "B" } else { "A" }}{token[middle + 1..]}"
  expect is_refused(declare(2, resuming(token[..token.size - 1])), "damaged")
  expect is_refused(declare(2, resuming(changed)), "damaged")
  expect is_refused(declare(2, resuming("")), "damaged")
  expect is_refused(declare(2, `,"checkpoint_every":0` + resuming(token)), "checkpoint_every")

  spelled_out = declare(2, `,"duplicates":"keep"` + resuming(token))
    .replace(`"number"`, `"number","direction":"ascending","missing":"last"`)
  expect run(spelled_out, [[], []]).lines[0] == `ready {"allowance":64,"sent":2,"used":[1,1]}`
}

test "a null counts as left out" {
  expect run(declare(1, `,"checkpoint_every":null,"resume":null`), [ids([1, 2])]).lines
    == run(declare(1, ""), [ids([1, 2])]).lines
}

// Callers keep their tokens, and a token holds a sort key's bytes and a plan's fingerprint. If this
// fails, one of those has changed, and old tokens have to be converted or refused.
test "a token from the first version that gave them still means the same" {
  declaration =
    `merge {"feeds":1,"key":[{"field":"name","ordering":"text","direction":"descending"},`
      + `{"field":"id","ordering":"number"}],"duplicates":"combine",`
      + `"version":{"field":"v","ordering":"number"},"rules":{"n":"sum"}`
      + resuming(
        "gptS9_6DlTx5oE_xQQFL-53_A4AAAAIxNQABWCA_EXriNniFU8d4F3SUlxTrqD89mWuRSLyZ5_hdtiQ5GG5QEko"
      )
      + "}"
  expect run(declaration, [[`{"name":"a","id":15}`]]).lines[1].contains("out_of_order")
  expect run(declaration, [[`{"name":"a","id":15.01}`]]).lines[2] == `done {"accepted":2,"sent":2}`
}

test "without blanks, a token is just what it was before they were passed over" {
  expect run_ties("").tokens[0]
    == "gptS9_6DlTx5oE_xQgEBRwOAAAABMgACWCA3lVMt_BOgpKw634Si6YpGvzGFAVFmAATE_vjTzYs0jWrhLUk"
}

const gappy: List<Text> = ["", `{"id":1}`, "", `{"id":2}`, "", "", `{"id":3}`, "", `{"id":0}`]

test "a checkpoint counts lines up to each feed's last merged record, whatever the allowance" {
  settings = ",\"checkpoint_every\":1,\"allowance\":{each(1, 2, 64)}"
  heard = run(declare(2, settings), [copy gappy[..8], ["", ""]])
  expect heard.lines[1..] == [
    `{"id":1}`,
    `checkpoint {"sent":1,"used":[2,0]}`,
    `{"id":2}`,
    `checkpoint {"sent":2,"used":[4,0]}`,
    `{"id":3}`,
    `done {"accepted":3,"sent":3}`,
  ]
  expect heard.tokens == run(declare(2, `,"checkpoint_every":1`), [copy gappy[..8], []]).tokens
}

test "after each resume, record numbers still count blanks, and accepted still doesn't" {
  settings = `,"checkpoint_every":1`
  first = run(declare(1, settings), [gappy])
  second = run(declare(1, settings + resuming(first.tokens[0])), [copy gappy[2..]])
  expect second.tokens == first.tokens[1..]
  expect run(declare(1, resuming(second.tokens[0])), [copy gappy[4..]]).lines == [
    `ready {"allowance":64,"sent":2,"used":[4]}`,
    `{"id":3}`,
    `stopped 0 {"record":9,"reason":"out_of_order","message":"it sorts before record 7","text":"{\"id\":0}","behind_checkpoint":true}`,
    `incomplete {"accepted":3,"sent":3,"stopped":[0]}`,
  ]
}

test "a feed that's resumed too early is stopped, even if it begins with a blank" {
  token = run(declare(1, `,"checkpoint_every":1`), [gappy]).tokens[1]
  expect run(declare(1, resuming(token)), [copy gappy[2..]]).lines[1..] == [
    `stopped 0 {"record":6,"reason":"out_of_order",`
      + `"message":"it doesn't sort after the checkpoint's key","text":"{\"id\":2}","behind_checkpoint":true}`,
    `incomplete {"accepted":2,"sent":2,"stopped":[0]}`,
  ]
}
