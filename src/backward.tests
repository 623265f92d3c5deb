// Feeds that step backward in a merge with checkpoints.
import server/scenarios
import ./caller { Heard, declaration, id, ids, resuming, send_feeds, send_lines }

// Feed 0's stop at this record and id, which sorts before the record before it.
fn stop(number: Int, offending_id: Int, last_field: Str = "") -> Text {
  "stopped 0 \{\"record\":{number},\"reason\":\"out_of_order\","
    + "\"message\":\"it sorts before record {number - 1}\","
    + "\"text\":\"\{\\\"id\\\":{offending_id}}\"{last_field}}"
}

const behind = `,"behind_checkpoint":true`
const every_two = `,"checkpoint_every":2`
const every_one = `,"checkpoint_every":1`

fn ending_with(last: Text) -> List<Text> { [id(1), "", id(3), id(5), last] }

test "a stop warns if its record sorts at or before a checkpoint that was sent" with scenarios {
  (last, warning) = each((2, behind), (3, behind), (4, ""))
  expect send_feeds(every_two, [ending_with(id(last))]).lines == [
    `record 0 {"id":1}`,
    `record 0 {"id":3}`,
    `checkpoint {"sent":2,"used":[3]}`,
    `record 0 {"id":5}`,
    stop(5, last, warning),
    `incomplete {"accepted":3,"sent":3,"stopped":[0]}`,
  ]
}

test "a stop warns of the checkpoint that was resumed from, even if no more were asked for"
    with scenarios {
  (last, warning) = each((2, behind), (3, behind), (4, ""))
  resume = resuming(send_feeds(every_two, [ending_with(id(2))]).tokens[0])
  expect send_feeds(resume, [ids([5, last])]).lines == [
    `record 0 {"id":5}`,
    stop(5, last, warning),
    `incomplete {"accepted":3,"sent":3,"stopped":[0]}`,
  ]
}

test "a stop doesn't warn of a later record, which is never looked at" with scenarios {
  expect send_feeds(every_two, [ids([1, 3, 5, 4, 2])]).lines == [
    `record 0 {"id":1}`,
    `record 0 {"id":3}`,
    `checkpoint {"sent":2,"used":[2]}`,
    `record 0 {"id":5}`,
    stop(4, 4),
    `incomplete {"accepted":3,"sent":3,"stopped":[0]}`,
  ]
}

test "only a record that's out of order is said to be behind a checkpoint" with scenarios {
  settings = every_two + `,"duplicates":"combine","rules":{"n":"sum"}`
  heard = send_feeds(settings, [ending_with(`{"id":2,"n":"x"}`)]).lines
  expect heard[2].starts_with("checkpoint ") and heard[3].contains(`"reason":"bad_value"`)
  expect not heard[3].contains("behind_checkpoint")
}

test "a record that arrives after the checkpoints have passed it gets the warning" with scenarios {
  lines = ids([1, 999]).map(text => "record 0 {text}")
    + ids([4, 5, 6]).map(text => "record 1 {text}")
    + ["end 1", "record 0 {id(3)}"]
  heard = send_lines(declaration(2, every_one), lines)
  expect heard.opening == [`ready {"allowance":64}`, "need 0 64", "need 1 64"]
  expect heard.lines == [
    `record 0 {"id":1}`,
    `checkpoint {"sent":1,"used":[1,0]}`,
    `record 1 {"id":4}`,
    `checkpoint {"sent":2,"used":[1,1]}`,
    `record 1 {"id":5}`,
    `checkpoint {"sent":3,"used":[1,2]}`,
    `record 1 {"id":6}`,
    `checkpoint {"sent":4,"used":[1,3]}`,
    `record 0 {"id":999}`,
    stop(3, 3, behind),
    `incomplete {"accepted":5,"sent":5,"stopped":[0]}`,
  ]
}

// Feed 0's 999 is a slip, so the record after it is out of order.
fn merge_with_slip(third: Int) -> Heard {
  send_feeds(every_one, [ids([1, 999, third]), ids([4, 5, 6])])
}

test "no checkpoint follows a stop unless it sorts strictly before the record" with scenarios {
  third = each(3, 4, 5)
  after_four: List<Text> = if third == 5 { [`checkpoint {"sent":2,"used":[1,1]}`] } else { [] }
  expect merge_with_slip(third).lines
    == [
      stop(3, third),
      `record 0 {"id":1}`,
      `checkpoint {"sent":1,"used":[1,0]}`,
      `record 1 {"id":4}`,
    ]
      + after_four
      + [
        `record 1 {"id":5}`,
        `record 1 {"id":6}`,
        `record 0 {"id":999}`,
        `incomplete {"accepted":5,"sent":5,"stopped":[0]}`,
      ]
}

test "once the slip is mended, the latest checkpoint can be resumed from" with scenarios {
  latest = resuming(merge_with_slip(3).tokens.last() else panic("no checkpoint"))
  expect send_feeds(latest, [ids([2, 3]), ids([4, 5, 6])]).lines == [
    `record 0 {"id":2}`,
    `record 0 {"id":3}`,
    `record 1 {"id":4}`,
    `record 1 {"id":5}`,
    `record 1 {"id":6}`,
    `done {"accepted":6,"sent":6}`,
  ]
}

test "of several records that are out of order, the earliest ends the checkpoints" with scenarios {
  (first, second) = each((5, 7), (7, 5))
  heard = send_feeds(every_one, [ids([998, first]), ids([999, second]), ids([4, 5, 6, 7])]).lines
  expect heard.filter(line => line.starts_with("checkpoint "))
    == [`checkpoint {"sent":1,"used":[0,0,1]}`]
}
