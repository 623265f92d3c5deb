// Declares two feeds that are sorted by id, with more settings such as `,"allowance":1`. Returns
// the server's lines that follow the first requests.
fn converse(settings: Str, lines: [Str]) -> List<Text> {
  declaration = `{"feeds":2,"key":[{"field":"id","ordering":"number"}]` + settings + "}"
  var output = Output()
  var session = start(plan.parse(declaration), edit output)
  output.mark_sent()
  for line in lines {
    session.receive(line, edit output)
    while session.advance(edit output) is :moved {}
  }

  output.unsent.lines().map(line => "{line}")
}

test "records go out as they were written, and a feed is asked again when it runs dry" {
  lines = [`record 1 { "id": 1.0 }`, `record 0 {"id":2}`, "", "end 1", "end 1", "end 0"]
  expect converse(`,"allowance":1`, lines) == [
    `record 1 { "id": 1.0 }`,
    "need 1 1",
    `record 0 {"id":2}`,
    "need 0 1",
    `done {"accepted":2,"sent":2}`,
  ]
}

test "feeds may be empty" {
  expect converse("", ["end 0", "end 1"]) == [`done {"accepted":0,"sent":0}`]
}

test "a feed that steps backward is stopped, and the others carry on" {
  lines = [
    `record 0 {"id":5}`,
    `record 0 {"id":4}`,
    `record 0 {"id":6}`,
    "end 0",
    `record 1 {"id":7}`,
    "end 1",
  ]
  expect converse("", lines) == [
    `stopped 0 {"record":2,"reason":"out_of_order","message":"it sorts before record 1","text":"{\"id\":4}"}`,
    `record 0 {"id":5}`,
    `record 1 {"id":7}`,
    `incomplete {"accepted":2,"sent":2,"stopped":[0]}`,
  ]
}

test "a record that can't be sorted stops its feed" {
  (text, reason) = each(
    ("\u{c}", "bad_record"),
    (" \u{b}", "bad_record"),
    ("\u{0}", "bad_record"),
    ("[1]", "bad_record"),
    (`{"id":1`, "bad_record"),
    (`{"id":1,"id":2}`, "bad_record"),
    (`{"id":1,"a":"\ud83d"}`, "bad_record"),
    ("\u{feff}\{}", "bad_record"),
    (`{"id":"1"}`, "bad_value"),
    (`{"id":1,"a":"0123456789"}`, "too_large"),
  )

  [stopped, summary] =
    converse(`,"max_record_bytes":24`, ["record 1 {text}", "end 0"]) else panic("not two lines")
  expect stopped.starts_with("stopped 1 \{\"record\":1,\"reason\":\"{reason}\"")
  expect summary == `incomplete {"accepted":0,"sent":0,"stopped":[1]}`
}

test "a feed can't send without permission" {
  first = each("end 0", "record 0 \{}")
  expect converse(`,"allowance":1`, [first, "record 0 \{}"]) fails MergeError {
    reason: :not_allowed,
    ..,
  }
}

test "a line that isn't a command ends the merge" {
  line =
    each("end", "end 2", "end -1", "end 0 ", "end 00000", "record 0", "record x \{}", "merge \{}")
  expect converse("", [line]) fails MergeError { reason: :bad_line, .. }
}

test "without a version, the newest is the last record of the highest feed" {
  lines = [
    `record 1 {"id":1,"n":1}`,
    `record 1 {"id":1.0,"n":2}`,
    `record 0 {"id":1,"n":3}`,
    `record 0 {"id":2}`,
    "end 0",
    "end 1",
  ]
  expect converse(`,"duplicates":"newest"`, lines)
    == [`record 1 {"id":1.0,"n":2}`, `record 0 {"id":2}`, `done {"accepted":4,"sent":2}`]
}

const version_v = `,"version":{"field":"v","ordering":"number"}`

test "the greatest version is the newest, and a missing one is the oldest" {
  lines = [
    `record 0 {"id":1,"v":10}`,
    `record 1 {"id":1,"v":9}`,
    `record 0 {"id":2,"v":-5}`,
    `record 1 {"id":2}`,
    `record 0 {"id":3,"v":7}`,
    `record 1 {"id":3,"v":7}`,
    "end 0",
    "end 1",
  ]
  expect converse(`,"duplicates":"newest"` + version_v, lines) == [
    `record 0 {"id":1,"v":10}`,
    `record 0 {"id":2,"v":-5}`,
    `record 1 {"id":3,"v":7}`,
    `done {"accepted":6,"sent":3}`,
  ]
}

test "a version of the wrong type stops its feed" {
  reply = converse(`,"duplicates":"newest"` + version_v, [`record 0 {"id":1,"v":"new"}`])
  expect reply[0].starts_with(
    `stopped 0 {"record":1,"reason":"bad_value","message":"v has to be a number"`
  )
}

test "a version that's too long stops its feed" {
  settings = `,"duplicates":"newest"` + version_v
  expect converse(settings, [`record 0 {"v":` + "1".repeat(250) + "}"]) == []
  expect converse(settings, [`record 0 {"v":` + "1".repeat(251) + "}"])[0].contains("v is too long")
}

test "duplicates are combined under the newest one's feed, and other records are left as written" {
  lines = [
    `record 0 {"id":1, "v":2, "a":0}`,
    `record 1 {"id":1, "v":1, "b":1}`,
    `record 1 {"id":2, "v":1}`,
    "end 0",
    "end 1",
  ]
  expect converse(`,"duplicates":"combine"` + version_v, lines) == [
    `record 0 {"id":1,"v":2,"a":0,"b":1}`,
    `record 1 {"id":2, "v":1}`,
    `done {"accepted":3,"sent":2}`,
  ]
}

test "a combined record may be as large as any other, and no larger" {
  settings = `,"duplicates":"combine","max_record_bytes":60`
  first = `record 0 {"a":"01234567890123456789","b":1}`
  fits = converse(settings, [first, `record 1 {"b":"0123456789012345678901234"}`, "end 0", "end 1"])
  expect fits[0].size == "record 1 ".size + 60
  expect converse(settings, [
    first,
    `record 1 {"b":"01234567890123456789012345"}`,
    "end 0",
  ]) fails MergeError { reason: :combined_too_large, .. }
}

test "a combined record that's too large ends the merge" {
  lines = [`record 0 {"id":1,"a":0}`, `record 1 {"id":1,"b":1}`, "end 0"]
  expect converse(`,"duplicates":"combine","max_record_bytes":16`, lines) fails MergeError {
    reason: :combined_too_large,
    message: "record 1 of feed 1 takes its combined record over 16 bytes",
  }
}

test "a record that isn't UTF-8 stops its feed, and is quoted as valid text" {
  var output = Output()
  var session =
    start(plan.parse(`{"feeds":1,"key":[{"field":"id","ordering":"text"}]}`), edit output)
  output.mark_sent()
  session.receive(concat([`record 0 {"id":"`, [0xff], `"}`]), edit output)
  expect output.unsent.lines() == [
    `stopped 0 {"record":1,"reason":"bad_record","message":"it isn't UTF-8","text":"{\"id\":\"`
      + "\u{fffd}"
      + `\"}"}`,
  ]
}

test "a stop quotes the first 1,024 bytes of its record, less any character that's cut" {
  (size, quoted_end) = each((1022, "é"), (1023, ""))
  reply = converse("", ["record 0 " + "x".repeat(size) + "éy"])
  expect reply[0].ends_with("\"text\":\"{"x".repeat(size)}{quoted_end}\"}")
}

test "a deeply nested value is checked, and survives combining" {
  nested = "[".repeat(5000) + "1" + "]".repeat(5000)
  expect converse("", ["record 0 \{\"a\":{nested.replace("1", "x")}}"])[0].contains("bad_record")

  lines = ["record 0 \{\"a\":{nested}}", `record 1 {"b":1}`, "end 0", "end 1"]
  expect converse(`,"duplicates":"combine"`, lines)[0] == "record 1 \{\"a\":{nested},\"b\":1}"
}
