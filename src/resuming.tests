// Whole merges with checkpoints, and resuming from them, as their caller sees them.
import server/scenarios
import ./caller { Heard, answer_needs, declaration, id, ids, resuming, send_feeds, send_lines }

fn run_ties(settings: Str) -> Heard {
  answer_needs(`,"checkpoint_every":2` + settings, [ids([1, 3, 3, 6]), ids([2, 3, 5, 7])])
}

test "checkpoints go between keys, whatever the allowance" with scenarios {
  allowance = each(1, 2, 64)
  heard = run_ties(",\"allowance\":{allowance}")
  expect heard.opening == ["ready \{\"allowance\":{allowance}}"]
  expect heard.lines == [
    `record 0 {"id":1}`,
    `record 1 {"id":2}`,
    `checkpoint {"sent":2,"used":[1,1]}`,
    `record 0 {"id":3}`,
    `record 0 {"id":3}`,
    `record 1 {"id":3}`,
    `checkpoint {"sent":5,"used":[3,2]}`,
    `record 1 {"id":5}`,
    `record 0 {"id":6}`,
    `checkpoint {"sent":7,"used":[4,3]}`,
    `record 1 {"id":7}`,
    `done {"accepted":8,"sent":8}`,
  ]
  expect heard.tokens == run_ties("").tokens
}

const summing = `,"duplicates":"combine","rules":{"n":"sum"},"checkpoint_every":1`

// The first feed's third record has this for its `n`.
fn summed_feeds(third: Str) -> List<List<Text>> {
  [
    [`{"id":1,"n":1}`, `{"id":2,"n":1}`, "\{\"id\":2,\"n\":{third}}", `{"id":4,"n":1}`],
    [`{"id":1,"n":10}`, `{"id":2,"n":10}`, `{"id":3,"n":10}`],
  ]
}

test "there's no checkpoint that mending a stopped feed could spoil, whenever the stop is said"
    with scenarios {
  (allowance, stop_at) = each((64, 0), (1, 2))
  var lines = answer_needs("{summing},\"allowance\":{allowance}", summed_feeds(`"x"`)).lines
  expect lines.remove(stop_at).starts_with(`stopped 0 {"record":3,"reason":"bad_value"`)
  expect lines == [
    `record 1 {"id":1,"n":11}`,
    `checkpoint {"sent":1,"used":[1,1]}`,
    `record 1 {"id":2,"n":11}`,
    `record 1 {"id":3,"n":10}`,
    `incomplete {"accepted":5,"sent":3,"stopped":[0]}`,
  ]
}

const growing: List<Text> = [`{"id":1}`, `{"id":2,"a":"xxxxxxxxxx"}`, `{"id":2,"b":"yyyyyyyyyy"}`]

fn run_too_large() -> Heard {
  answer_needs(`,"duplicates":"combine","max_record_bytes":30,"checkpoint_every":1`, [growing])
}

test "a checkpoint comes before the key whose combined record is too large" with scenarios {
  expect run_too_large().lines == [
    `record 0 {"id":1}`,
    `checkpoint {"sent":1,"used":[1]}`,
    `error {"reason":"combined_too_large","message":"record 3 of feed 0 takes its combined record over 30 bytes"}`,
  ]
}

test "a resumed merge goes on with its counts, and asks even for a feed that had ended"
    with scenarios {
  settings = `,"checkpoint_every":2` + resuming(run_ties("").tokens[1])
  heard = answer_needs(settings, [ids([6]), ids([5, 7])])
  expect heard.opening == [`ready {"allowance":64,"sent":5,"used":[3,2]}`]
  expect heard.lines == [
    `record 1 {"id":5}`,
    `record 0 {"id":6}`,
    `checkpoint {"sent":7,"used":[4,3]}`,
    `record 1 {"id":7}`,
    `done {"accepted":8,"sent":8}`,
  ]

  again = answer_needs(`,"checkpoint_every":2` + resuming(heard.tokens[0]), [[], ids([7])])
  expect again.opening == [`ready {"allowance":64,"sent":7,"used":[4,3]}`]
  expect again.lines == [`record 1 {"id":7}`, `done {"accepted":8,"sent":8}`]
}

test "a feed that's resumed too early is stopped" with scenarios {
  early_id = each(1, 3)
  settings = `,"checkpoint_every":1` + resuming(run_ties("").tokens[1])
  expect answer_needs(settings, [ids([early_id, 6]), ids([5, 7])]).lines == [
    `stopped 0 {"record":4,"reason":"out_of_order",`
      + `"message":"it doesn't sort after the checkpoint's key","text":"{\"id\":`
      + "{early_id}}\",\"behind_checkpoint\":true}",
    `record 1 {"id":5}`,
    `record 1 {"id":7}`,
    `incomplete {"accepted":7,"sent":7,"stopped":[0]}`,
  ]
}

test "a mended feed is merged as if it had never been stopped" with scenarios {
  token = answer_needs(summing, summed_feeds(`"x"`)).tokens[0]
  rest = summed_feeds("5").map(records => copy records[1..])
  expect answer_needs(summing + resuming(token), rest).lines == [
    `record 1 {"id":2,"n":16}`,
    `checkpoint {"sent":2,"used":[3,2]}`,
    `record 1 {"id":3,"n":10}`,
    `checkpoint {"sent":3,"used":[3,3]}`,
    `record 0 {"id":4,"n":1}`,
    `done {"accepted":7,"sent":4}`,
  ]
}

test "a resume can't tell that the shards have swapped feed numbers" with scenarios {
  settings = `,"duplicates":"newest","checkpoint_every":1`
  (stale, fresh) = (`{"id":2,"s":"old"}`, `{"id":2,"s":"new"}`)
  first = send_feeds(settings, [[id(1), stale], [id(1), fresh]])
  expect first.lines[2..] == ["record 1 {fresh}", `done {"accepted":4,"sent":2}`]
  expect send_feeds(settings + resuming(first.tokens[0]), [[fresh], [stale]]).lines
    == ["record 1 {stale}", `done {"accepted":4,"sent":2}`]
}

test "a combined record that was too large fits once the limit is raised, and not before"
    with scenarios {
  broken = run_too_large()
  settings = `,"duplicates":"combine"` + resuming(broken.tokens[0])
  rest = [copy growing[1..]]
  expect answer_needs(settings + `,"max_record_bytes":30`, rest).lines == broken.lines[2..]
  expect answer_needs(settings + `,"max_record_bytes":100`, rest).lines
    == [`record 0 {"id":2,"a":"xxxxxxxxxx","b":"yyyyyyyyyy"}`, `done {"accepted":3,"sent":2}`]
}

fn is_refused(first_line: Str, word: Str) -> Bool {
  heard = send_lines(first_line, [])
  heard.opening.is_empty()
    and heard.lines is [line]
    and line.starts_with(`error {"reason":"bad_declaration"`)
    and line.contains(word)
}

test "a token is only accepted undamaged, and for a declaration that means the same"
    with scenarios {
  token = run_ties("").tokens[0]
  same = declaration(2, resuming(token))
  expect is_refused(declaration(3, resuming(token)), "mismatch")
  expect is_refused(same.replace(`"number"`, `"number","direction":"descending"`), "mismatch")
  expect is_refused(declaration(2, `,"duplicates":"newest"` + resuming(token)), "mismatch")

  middle = token.size / 2
  changed = "{token[..middle]}{if token[middle] == 'A' { "B" } else { "A" }}{token[middle + 1..]}"
  expect is_refused(declaration(2, resuming(token[..token.size - 1])), "damaged")
  expect is_refused(declaration(2, resuming(changed)), "damaged")
  expect is_refused(declaration(2, resuming("")), "damaged")
  expect is_refused(declaration(2, `,"checkpoint_every":0` + resuming(token)), "checkpoint_every")

  spelled_out = declaration(2, `,"duplicates":"keep"` + resuming(token))
    .replace(`"number"`, `"number","direction":"ascending","missing":"last"`)
  expect send_lines(spelled_out, ["end 0", "end 1"]).opening[0]
    == `ready {"allowance":64,"sent":2,"used":[1,1]}`
}

test "a null counts as left out" with scenarios {
  expect answer_needs(`,"checkpoint_every":null,"resume":null`, [ids([1, 2])])
    == answer_needs("", [ids([1, 2])])
}

// Callers keep their tokens, and a token holds a sort key's bytes and a plan's fingerprint. If this
// fails, one of those has changed, and old tokens have to be converted or refused.
test "a token from the first version that gave them still means the same" with scenarios {
  first_line =
    `merge {"feeds":1,"key":[{"field":"name","ordering":"text","direction":"descending"},`
      + `{"field":"id","ordering":"number"}],"duplicates":"combine",`
      + `"version":{"field":"v","ordering":"number"},"rules":{"n":"sum"}`
      + resuming(
        "gptS9_6DlTx5oE_xQQFL-53_A4AAAAIxNQABWCA_EXriNniFU8d4F3SUlxTrqD89mWuRSLyZ5_hdtiQ5GG5QEko"
      )
      + "}"
  expect send_lines(first_line, [`record 0 {"name":"a","id":15}`, "end 0"]).lines[0]
    .contains("out_of_order")
  expect send_lines(first_line, [`record 0 {"name":"a","id":15.01}`, "end 0"]).lines[1]
    == `done {"accepted":2,"sent":2}`
}

test "without blanks, a token is just what it was before they were passed over" with scenarios {
  expect run_ties("").tokens[0]
    == "gptS9_6DlTx5oE_xQgEBRwOAAAABMgACWCA3lVMt_BOgpKw634Si6YpGvzGFAVFmAATE_vjTzYs0jWrhLUk"
}

test "a token that counts a blank stays the same to the byte" with scenarios {
  token = "gptS9_6E1w6VPHmgT_EBQQJHA4AAAAExAAFYILLeSmbaJ1wSLYnpm61z618XbkicSfTYmDOeEQ2NdE4pIc2gpA"
  first = send_feeds(`,"checkpoint_every":1`, [["", id(1), id(2)]])
  expect first.lines[..2] == [`record 0 {"id":1}`, `checkpoint {"sent":1,"used":[2]}`]
  expect first.tokens == [token]
  expect send_feeds(`,"checkpoint_every":1` + resuming(token), [[id(2)]]).lines
    == [`record 0 {"id":2}`, `done {"accepted":2,"sent":2}`]
}

const gappy: List<Text> = ["", `{"id":1}`, "", `{"id":2}`, "", "", `{"id":3}`, "", `{"id":0}`]

test "a checkpoint counts lines up to each feed's last merged record, whatever the allowance"
    with scenarios {
  settings = ",\"checkpoint_every\":1,\"allowance\":{each(1, 2, 64)}"
  heard = answer_needs(settings, [copy gappy[..8], ["", ""]])
  expect heard.lines == [
    `record 0 {"id":1}`,
    `checkpoint {"sent":1,"used":[2,0]}`,
    `record 0 {"id":2}`,
    `checkpoint {"sent":2,"used":[4,0]}`,
    `record 0 {"id":3}`,
    `done {"accepted":3,"sent":3}`,
  ]
  expect heard.tokens == answer_needs(`,"checkpoint_every":1`, [copy gappy[..8], []]).tokens
}

test "after each resume, record numbers still count blanks, and accepted still doesn't"
    with scenarios {
  settings = `,"checkpoint_every":1`
  first = answer_needs(settings, [gappy])
  second = answer_needs(settings + resuming(first.tokens[0]), [copy gappy[2..]])
  expect second.tokens == first.tokens[1..]

  third = answer_needs(resuming(second.tokens[0]), [copy gappy[4..]])
  expect third.opening == [`ready {"allowance":64,"sent":2,"used":[4]}`]
  expect third.lines == [
    `record 0 {"id":3}`,
    `stopped 0 {"record":9,"reason":"out_of_order","message":"it sorts before record 7","text":"{\"id\":0}","behind_checkpoint":true}`,
    `incomplete {"accepted":3,"sent":3,"stopped":[0]}`,
  ]
}

test "a feed that's resumed too early is stopped, even if it begins with a blank" with scenarios {
  token = answer_needs(`,"checkpoint_every":1`, [gappy]).tokens[1]
  expect answer_needs(resuming(token), [copy gappy[2..]]).lines == [
    `stopped 0 {"record":6,"reason":"out_of_order",`
      + `"message":"it doesn't sort after the checkpoint's key","text":"{\"id\":2}","behind_checkpoint":true}`,
    `incomplete {"accepted":2,"sent":2,"stopped":[0]}`,
  ]
}
