// Merges that declare a field which no record has.
import server/scenarios
import ./caller { id, ids, resuming, send_feeds }

const newest = `,"duplicates":"newest"`
const by_version = `,"duplicates":"newest","version":{"field":"v","ordering":"number"}`

test "a misnamed key is unseen, whether or not that loses records" with scenarios {
  records: List<Text> = [`{"ID":1}`, `{"ID":2}`, `{"ID":3}`]
  expect send_feeds(newest, [records]).lines
    == [`record 0 {"ID":3}`, `incomplete {"accepted":3,"sent":1,"stopped":[],"unseen":["id"]}`]
  expect send_feeds("", [records]).lines == [
    `record 0 {"ID":1}`,
    `record 0 {"ID":2}`,
    `record 0 {"ID":3}`,
    `incomplete {"accepted":3,"sent":3,"stopped":[],"unseen":["id"]}`,
  ]
}

test "one null is enough for a field to be seen, however its name is spelled" with scenarios {
  first: Text = each(`{"id":null}`, `{"\u0069d":null}`)
  expect send_feeds(newest, [[first, `{"ID":2}`, `{"ID":3}`]]).lines
    == [`record 0 {"ID":3}`, `done {"accepted":3,"sent":1}`]
}

test "nothing is unseen if no record was accepted" with scenarios {
  expect send_feeds(newest, [[""]]).lines == [`done {"accepted":0,"sent":0}`]
  expect send_feeds(newest, [["x"]]).lines[1] == `incomplete {"accepted":0,"sent":0,"stopped":[0]}`
}

test "a misnamed version or rule is unseen, unless the rule is newest" with scenarios {
  settings = `,"duplicates":"combine","version":{"field":"V","ordering":"number"},`
    + `"rules":{"hit":"sum","V":"max","note":"newest"}`
  expect send_feeds(settings, [[`{"id":1,"v":9,"hits":2}`], [`{"id":1,"v":2,"hits":3}`]]).lines == [
    `record 1 {"id":1,"v":2,"hits":3}`,
    `incomplete {"accepted":2,"sent":1,"stopped":[],"unseen":["V","hit"]}`,
  ]
}

test "a nested field isn't seen, and names are listed in code point order" with scenarios {
  rules = `{"\ud83d\ude00":"min","\uff21":"max","a\"":"sum","":"oldest","Z":"sum"}`
  expect send_feeds(`,"duplicates":"combine","rules":` + rules, [[`{"a":{"id":1,"Z":1}}`]]).lines[1]
    == `incomplete {"accepted":1,"sent":1,"stopped":[],"unseen":["","Z","a\"","id",`
      + "\"\u{ff21}\",\"\u{1f600}\"]}"
}

test "the fields of a record that stops its feed aren't seen" with scenarios {
  expect send_feeds(by_version, [[id(2), `{"id":1,"v":1}`]]).lines == [
    `stopped 0 {"record":2,"reason":"out_of_order","message":"it sorts before record 1","text":"{\"id\":1,\"v\":1}"}`,
    `record 0 {"id":2}`,
    `incomplete {"accepted":1,"sent":1,"stopped":[0],"unseen":["v"]}`,
  ]
}

fn two_and_three(last_line: Text) -> List<Text> {
  [`record 0 {"id":2}`, `record 0 {"id":3}`, last_line]
}

test "a resumed merge has seen the fields of the records that its checkpoint covers"
    with scenarios {
  first = send_feeds(by_version + `,"checkpoint_every":1`, [[`{"id":1,"v":1}`, id(2), id(3)]])
  expect send_feeds(by_version + resuming(first.tokens[0]), [ids([2, 3])]).lines
    == two_and_three(`done {"accepted":3,"sent":3}`)
}

test "a checkpoint hasn't seen the fields of a record that had only arrived" with scenarios {
  first = send_feeds(by_version + `,"checkpoint_every":1`, [[id(1), `{"id":2,"v":1}`, id(3)]])
  expect first.lines.last() == `done {"accepted":3,"sent":3}`
  expect send_feeds(by_version + resuming(first.tokens[0]), [ids([2, 3])]).lines
    == two_and_three(`incomplete {"accepted":3,"sent":3,"stopped":[],"unseen":["v"]}`)
}

const unwatched_token =
  "gptS9_6DlTx5oE_xQQFHA4AAAAExAAFYIBZB-zyBXDOblGqSeRbuCdiwVQ4sDDpKFlfJLvgF4p9OO17CTA"

test "a token from before fields were watched counts as having seen them all" with scenarios {
  expect send_feeds(by_version + resuming(unwatched_token), [ids([2, 3])]).lines
    == two_and_three(`done {"accepted":3,"sent":3}`)
}

test "a checkpoint that's descended from such a token has seen them all too" with scenarios {
  settings = by_version + `,"checkpoint_every":1`
  second = send_feeds(settings + resuming(unwatched_token), [ids([2, 3])])
  expect second.lines[..2] == [`record 0 {"id":2}`, `checkpoint {"sent":2,"used":[2]}`]
  expect send_feeds(settings + resuming(second.tokens[0]), [[id(3)]]).lines
    == [`record 0 {"id":3}`, `done {"accepted":3,"sent":3}`]
}

// Callers keep their tokens, and a token has each unseen field by its number. If this fails, the
// numbering has changed, and old tokens have to be converted or refused.
test "a token keeps its unseen fields among many, in whatever order the rules are written"
    with scenarios {
  rules = List.filled_by(130, i => "\"f{i.zero_pad(3)}\":\"max\"")
  fields = List.filled_by(130, i => i).filter(i => i != 0 and i != 64 and i != 129)
  record = "\{\"id\":1,{fields.map(i => "\"f{i.zero_pad(3)}\":0").join(",")}}"
  first = send_feeds(
    ",\"duplicates\":\"combine\",\"checkpoint_every\":1,\"rules\":\{{rules.join(",")}}",
    [[record, id(2)]],
  )
  resume = resuming(first.tokens[0])
  expect resume
    == `,"resume":"gptS9_6F1w6VPHmgrM9P8QBBAUcDgAAAATEAQwEBAgFYIBqjmWVPOoIKQdeePJViwWzISfyr91TIXHTPzldTWPmACawx_w"`

  settings = ",\"duplicates\":\"combine\",\"rules\":\{{rules.reversed().join(",")}}"
  expect send_feeds(settings + resume, [[`{"id":2,"f064":null}`]]).lines.last()
    == `incomplete {"accepted":2,"sent":2,"stopped":[],"unseen":["f000","f129"]}`
}
