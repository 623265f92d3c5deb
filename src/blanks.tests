// Merges with blank records, through the real main, since a record's line is cut and loses its CR
// on the way in.
import server/scenarios
import ./caller { declaration, id, send_feeds, send_lines }

test "blanks are passed over, and aren't counted" with scenarios {
  expect send_feeds("", [[id(1), "", id(2), ""]]).lines
    == [`record 0 {"id":1}`, `record 0 {"id":2}`, `done {"accepted":2,"sent":2}`]
}

test "blanks don't come between records that are combined" with scenarios {
  expect send_feeds(`,"duplicates":"combine","rules":{"n":"sum"}`, [
    ["", `{"id":1,"n":1}`, "   \t", `{"id":1,"n":2}`],
    [`{"id":1,"n":4}`, "\r"],
  ]).lines == [`record 1 {"id":1,"n":7}`, `done {"accepted":3,"sent":1}`]
}

test "a blank isn't a duplicate of a record whose key is missing" with scenarios {
  expect send_feeds(`,"duplicates":"newest"`, [[id(4), `{}`], ["", ""]]).lines
    == [`record 0 {"id":4}`, `record 0 {}`, `done {"accepted":2,"sent":2}`]
}

test "order is judged against the last record that wasn't blank" with scenarios {
  expect send_feeds("", [[id(5), "", "", id(3), id(7)]]).lines == [
    `record 0 {"id":5}`,
    `stopped 0 {"record":4,"reason":"out_of_order","message":"it sorts before record 1","text":"{\"id\":3}"}`,
    `incomplete {"accepted":1,"sent":1,"stopped":[0]}`,
  ]
}

test "a blank may be too large, and a null or a no-break space isn't blank" with scenarios {
  heard = send_feeds(`,"max_record_bytes":10`, [
    [" ".repeat(10), id(1), " ".repeat(11), id(4)],
    ["", id(2), "null"],
    [id(3), "\u{a0}"],
  ]).lines
  expect heard.map(line => "{line.cut_text(`,"message"`).0}") == [
    `stopped 0 {"record":3,"reason":"too_large"`,
    `stopped 1 {"record":3,"reason":"bad_record"`,
    `record 0 {"id":1}`,
    `record 1 {"id":2}`,
    `record 2 {"id":3}`,
    `stopped 2 {"record":2,"reason":"bad_record"`,
    `incomplete {"accepted":3,"sent":3,"stopped":[0,1,2]}`,
  ]
}

test "a record isn't taken for a blank because only its leading spaces were kept" with scenarios {
  heard = send_feeds("", [[" ".repeat(200_000) + id(1)]]).lines
  expect heard[0].starts_with(`stopped 0 {"record":1,"reason":"too_large"`)
}

test "an error's record number counts blanks" with scenarios {
  records: List<Text> = [`{"id":2,"a":"xxxxxxxxxx"}`, "", `{"id":2,"b":"yyyyyyyyyy"}`]
  expect send_feeds(`,"duplicates":"combine","max_record_bytes":30`, [records]).lines == [
    `error {"reason":"combined_too_large","message":"record 3 of feed 0 takes its combined record over 30 bytes"}`,
  ]
}

const two_at_a_time = declaration(2, `,"allowance":2`)
const opening: List<Text> = [`ready {"allowance":2}`, "need 0 2", "need 1 2"]

test "a blank uses one of the allowance, and needs permission" with scenarios {
  (second, third, problem) = each(
    ("record 0 ", `record 0 {"id":2}`, "used up its allowance"),
    (`record 0 {"id":2}`, "record 0 ", "used up its allowance"),
    ("end 0", "record 0 ", "already ended"),
  )

  heard = send_lines(two_at_a_time, [`record 0 {"id":1}`, second, third])
  expect heard.opening == opening
  expect heard.lines == ["error \{\"reason\":\"not_allowed\",\"message\":\"feed 0 has {problem}\"}"]
}

test "a feed whose allowance went on blanks is asked again, once it's waited on" with scenarios {
  heard = send_lines(two_at_a_time, ["record 0 ", "record 0 \r \r"])
  expect heard.opening == opening and heard.lines == ["need 0 2"]
}

test "a feed that has a record held isn't asked again until that has gone out" with scenarios {
  heard = send_lines(two_at_a_time, [`record 0 {"id":1}`, "record 0 ", "end 1"])
  expect heard.opening == opening and heard.lines == [`record 0 {"id":1}`, "need 0 2"]
}

test "a stopped feed's blanks are ignored" with scenarios {
  heard = send_lines(declaration(2, `,"allowance":1`), [
    "record 0 x", "record 0 ", "record 0 ", "end 1",
  ]).lines
  expect heard[1..] == [`incomplete {"accepted":0,"sent":0,"stopped":[0]}`]
}

test "an empty line takes no number, and a record needs the space after its feed" with scenarios {
  heard =
    send_lines(declaration(2), ["", "\r", "record 0 x", each("record 1", "record 1\r", " ")]).lines
  expect heard[0].starts_with(`stopped 0 {"record":1,`)
  expect heard[1].starts_with(`error {"reason":"bad_line"`)
}
