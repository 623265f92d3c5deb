// Whole merges without checkpoints, as their caller sees them.
import server/scenarios
import ./caller { declaration, send_feeds, send_lines }

// What follows the opening lines of a merge of two feeds.
fn replies_to(settings: Str, lines: [Text]) -> List<Text> {
  send_lines(declaration(2, settings), lines).lines
}

test "records go out as they were written, and a feed is asked again when it runs dry"
    with scenarios {
  lines: List<Text> = [`record 1 { "id": 1.0 }`, `record 0 {"id":2}`, "", "end 1", "end 1", "end 0"]
  expect replies_to(`,"allowance":1`, lines) == [
    `record 1 { "id": 1.0 }`,
    "need 1 1",
    `record 0 {"id":2}`,
    "need 0 1",
    `done {"accepted":2,"sent":2}`,
  ]
}

test "feeds may be empty" with scenarios {
  expect replies_to("", ["end 0", "end 1"]) == [`done {"accepted":0,"sent":0}`]
}

test "a feed that steps backward is stopped, and the others carry on" with scenarios {
  lines: List<Text> = [
    `record 0 {"id":5}`,
    `record 0 {"id":4}`,
    `record 0 {"id":6}`,
    "end 0",
    `record 1 {"id":7}`,
    "end 1",
  ]
  expect replies_to("", lines) == [
    `stopped 0 {"record":2,"reason":"out_of_order","message":"it sorts before record 1","text":"{\"id\":4}"}`,
    `record 0 {"id":5}`,
    `record 1 {"id":7}`,
    `incomplete {"accepted":2,"sent":2,"stopped":[0]}`,
  ]
}

test "a record that can't be sorted stops its feed" with scenarios {
  (text, reason) = each(
    ("\u{c}", "bad_record"),
    (" \u{b}", "bad_record"),
    ("\u{0}", "bad_record"),
    ("[1]", "bad_record"),
    (`{"id":1`, "bad_record"),
    (`{"id":1,"id":2}`, "bad_record"),
    (`{"id":1,"a":"\ud83d"}`, "bad_record"),
    ("\u{feff}\{}", "bad_record"),
    (`{"id":"1"}`, "bad_value"),
    (`{"id":1,"a":"0123456789"}`, "too_large"),
  )

  [stopped, summary] =
    replies_to(`,"max_record_bytes":24`, ["record 1 {text}", "end 0"]) else panic("not two lines")
  expect stopped.starts_with("stopped 1 \{\"record\":1,\"reason\":\"{reason}\"")
  expect summary == `incomplete {"accepted":0,"sent":0,"stopped":[1]}`
}

test "a feed can't send without permission" with scenarios {
  first = each("end 0", "record 0 \{}")
  expect replies_to(`,"allowance":1`, [first, "record 0 \{}"]) is [error]
    and error.starts_with(`error {"reason":"not_allowed"`)
}

test "a line that isn't a command ends the merge" with scenarios {
  line =
    each("end", "end 2", "end -1", "end 0 ", "end 00000", "record 0", "record x \{}", "merge \{}")
  expect replies_to("", [line]) is [error] and error.starts_with(`error {"reason":"bad_line"`)
}

test "without a version, the newest is the last record of the highest feed" with scenarios {
  lines: List<Text> = [
    `record 1 {"id":1,"n":1}`,
    `record 1 {"id":1.0,"n":2}`,
    `record 0 {"id":1,"n":3}`,
    `record 0 {"id":2}`,
    "end 0",
    "end 1",
  ]
  expect replies_to(`,"duplicates":"newest"`, lines)
    == [`record 1 {"id":1.0,"n":2}`, `record 0 {"id":2}`, `done {"accepted":4,"sent":2}`]
}

const version_v = `,"version":{"field":"v","ordering":"number"}`

test "the greatest version is the newest, and a missing one is the oldest" with scenarios {
  lines: List<Text> = [
    `record 0 {"id":1,"v":10}`,
    `record 1 {"id":1,"v":9}`,
    `record 0 {"id":2,"v":-5}`,
    `record 1 {"id":2}`,
    `record 0 {"id":3,"v":7}`,
    `record 1 {"id":3,"v":7}`,
    "end 0",
    "end 1",
  ]
  expect replies_to(`,"duplicates":"newest"` + version_v, lines) == [
    `record 0 {"id":1,"v":10}`,
    `record 0 {"id":2,"v":-5}`,
    `record 1 {"id":3,"v":7}`,
    `done {"accepted":6,"sent":3}`,
  ]
}

test "a version of the wrong type stops its feed" with scenarios {
  reply = replies_to(`,"duplicates":"newest"` + version_v, [`record 0 {"id":1,"v":"new"}`])
  expect reply[0].starts_with(
    `stopped 0 {"record":1,"reason":"bad_value","message":"v has to be a number"`
  )
}

test "a version that's too long stops its feed" with scenarios {
  settings = `,"duplicates":"newest"` + version_v
  expect replies_to(settings, [`record 0 {"v":` + "1".repeat(250) + "}"]) == []
  expect replies_to(settings, [`record 0 {"v":` + "1".repeat(251) + "}"])[0]
    .contains("v is too long")
}

const text_version = `,"duplicates":"newest","version":{"field":"t","ordering":"text"}`

test "times in quotes compare as text, so the earlier one may be the newest" with scenarios {
  earlier = `{"id":1,"t":"2027-01-06T10:00:00Z"}`
  later = `{"id":1,"t":"2027-01-06T10:00:00.5Z"}`
  expect send_feeds(text_version, [[earlier], [later]]).lines
    == ["record 0 {earlier}", `done {"accepted":2,"sent":1}`]
}

test "a version may have 254 bytes of text, and no more" with scenarios {
  longest = `{"id":1,"t":"` + "a".repeat(254) + `"}`
  expect send_feeds(text_version, [[longest]]).lines
    == ["record 0 {longest}", `done {"accepted":1,"sent":1}`]
  expect send_feeds(text_version, [[`{"id":1,"t":"` + "a".repeat(255) + `"}`]]).lines[0]
    .starts_with(`stopped 0 {"record":1,"reason":"bad_value","message":"t is too long"`)
}

test "duplicates are combined under the newest one's feed, and other records are left as written"
    with scenarios {
  lines: List<Text> = [
    `record 0 {"id":1, "v":2, "a":0}`,
    `record 1 {"id":1, "v":1, "b":1}`,
    `record 1 {"id":2, "v":1}`,
    "end 0",
    "end 1",
  ]
  expect replies_to(`,"duplicates":"combine"` + version_v, lines) == [
    `record 0 {"id":1,"v":2,"a":0,"b":1}`,
    `record 1 {"id":2, "v":1}`,
    `done {"accepted":3,"sent":2}`,
  ]
}

test "a combined record may be as large as any other, and no larger" with scenarios {
  settings = `,"duplicates":"combine","max_record_bytes":60`
  first = `record 0 {"a":"01234567890123456789","b":1}`
  fits =
    replies_to(settings, [first, `record 1 {"b":"0123456789012345678901234"}`, "end 0", "end 1"])
  expect fits[0].size == "record 1 ".size + 60

  over = replies_to(settings, [first, `record 1 {"b":"01234567890123456789012345"}`, "end 0"])
  expect over is [error] and error.starts_with(`error {"reason":"combined_too_large"`)
}

test "a combined record that's too large ends the merge" with scenarios {
  lines: List<Text> = [`record 0 {"id":1,"a":0}`, `record 1 {"id":1,"b":1}`, "end 0"]
  expect replies_to(`,"duplicates":"combine","max_record_bytes":16`, lines) == [
    `error {"reason":"combined_too_large","message":"record 1 of feed 1 takes its combined record over 16 bytes"}`,
  ]
}

test "a combined record is too large even if a later duplicate would make it fit" with scenarios {
  records: List<Text> = [
    `{"id":1,"a":"xxxxxxxxxx"}`,
    `{"id":1,"b":"yyyyyyyyyy"}`,
    `{"id":1,"a":"","b":""}`,
  ]
  expect send_feeds(`,"duplicates":"combine","max_record_bytes":30`, [records]).lines == [
    `error {"reason":"combined_too_large","message":"record 2 of feed 0 takes its combined record over 30 bytes"}`,
  ]
}

test "a key's record is held back until the merge reaches another, and comes before that one's need"
    with scenarios {
  settings = `,"allowance":1` + each(`,"duplicates":"newest"`, `,"duplicates":"combine"`)
  lines: List<Text> = ["end 1", `record 0 {"id":1}`, `record 0 {"id":2}`, "end 0"]
  expect replies_to(settings, lines) == [
    "need 0 1",
    `record 0 {"id":1}`,
    "need 0 1",
    `record 0 {"id":2}`,
    `done {"accepted":2,"sent":2}`,
  ]
}

// The shared callers send only text, so this one gives its line straight to a session.
test "a record that isn't UTF-8 stops its feed, and is quoted as valid text" {
  var output = Output()
  var session =
    start(plan.parse(`{"feeds":1,"key":[{"field":"id","ordering":"text"}]}`), edit output)
  output.mark_sent()
  session.receive(concat([`record 0 {"id":"`, [0xff], `"}`]), edit output)
  expect output.unsent.lines() == [
    `stopped 0 {"record":1,"reason":"bad_record","message":"it isn't UTF-8","text":"{\"id\":\"`
      + "\u{fffd}"
      + `\"}"}`,
  ]
}

test "a stop quotes the first 1,024 bytes of its record, less any character that's cut"
    with scenarios {
  (size, quoted_end) = each((1022, "é"), (1023, ""))
  reply = replies_to("", ["record 0 " + "x".repeat(size) + "éy"])
  expect reply[0].ends_with("\"text\":\"{"x".repeat(size)}{quoted_end}\"}")
}

test "a deeply nested value is checked, and survives combining" with scenarios {
  nested = "[".repeat(5000) + "1" + "]".repeat(5000)
  expect replies_to("", ["record 0 \{\"a\":{nested.replace("1", "x")}}"])[0].contains("bad_record")

  lines: List<Text> = ["record 0 \{\"a\":{nested}}", `record 1 {"b":1}`, "end 0", "end 1"]
  expect replies_to(`,"duplicates":"combine"`, lines)[0] == "record 1 \{\"a\":{nested},\"b\":1}"
}
