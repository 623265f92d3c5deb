// Compares whole conversations with a plain model, which sorts everything at once. The model is
// written from README.md, and calls none of the server's code.
import json
import ./plan { Direction, MissingPlace, Policy }
import ./session

// With so few values, keys and versions often tie.
type Small = Int where -1 <= it <= 1
type Name = a | ab | b
type FeedNumber = Int where 0 <= it < 3
type Allowance = Int where 1 <= it <= 3

data Row { feed: FeedNumber, name: Name?, id: Small?, version: Small?, amount: i8? }
data Order { direction: Direction, missing: MissingPlace }
data Setup { by_name: Order, by_id: Order, policy: Policy, has_version: Bool, allowance: Allowance }

// A row's key, as numbers that rise in the declared order.
fn Setup.rank(self, row: Row) -> (Int, Int) {
  (@by_name.rank(row.name.map(name => Int(name))), @by_id.rank(row.id.map(id => Int(id))))
}

fn Order.rank(self, value: Int?) -> Int {
  present = value else return if @missing is :first { -100 } else { 100 }
  if @direction is :ascending { present } else { -present }
}

fn Order.json(self, field: Str, ordering: Str) -> Text {
  json.object()
    .text("field", field)
    .text("ordering", ordering)
    .text("direction", @direction.name)
    .text("missing", @missing.name)
    .finish()
}

fn Setup.declaration(self) -> Text {
  var fields = json.object()
    .put("feeds", 3)
    .raw_list("key", [@by_name.json("name", "text"), @by_id.json("id", "number")])
    .text("duplicates", @policy.name)
    .put("allowance", Int(@allowance))
  if @has_version and @policy is not :keep {
    fields = fields.raw("version", `{"field":"version","ordering":"number"}`)
  }

  if @policy is :combine {
    fields = fields.raw("rules", `{"oldest":"oldest","min":"min","max":"max","sum":"sum"}`)
  }

  fields.finish()
}

// The line for some duplicates, given from oldest to newest, or for one row. Each row's amount is
// in five fields, one for each rule.
fn line_for(rows: [Row]) -> Text {
  newest = rows[rows.size - 1]
  amounts = rows.filter_map(row => row.amount.map(amount => Int(amount)))
  fields = json.object()
    .opt_text("name", newest.name.map(name => "{name.name}"))
    .int("id", newest.id)
    .int("version", rows.filter_map(row => row.version).last())
    .int("newest", amounts.last())
    .int("oldest", amounts.first())
    .int("min", amounts.min())
    .int("max", amounts.max())
    .int("sum", if amounts.is_empty() { none } else { amounts.sum() })
  "record {newest.feed} {fields.finish()}"
}

// What the caller hears, apart from requests. Feeds may be stopped in any order, so those lines are
// sorted, and cut short after the record's number.
data Heard { records: List<Text> = [], stops: List<Text> = [], summary: Text = "" }

fn model(setup: Setup, rows: [Row]) -> Heard {
  var heard = Heard {}, accepted = List<Row>(), stopped = List<Int>()
  for feed in 0..3 {
    own = rows.filter(row => row.feed == feed)
    for i, row in own {
      if i > 0 and setup.rank(row) < setup.rank(own[i - 1]) {
        heard.stops.push("stopped {feed} \{\"record\":{i + 1}")
        stopped.push(feed)
        break
      }

      accepted.push(row)
    }
  }

  // Sorts are stable, so ties stay in the order of their feeds.
  accepted.sort_by(row => setup.rank(row))
  for group in accepted.chunks_by(row => setup.rank(row)) {
    by_age = group.sorted_by(row => if setup.has_version { row.version else -100 } else { 0 })
    match setup.policy {
      :keep => for row in group { heard.records.push(line_for([row])) }
      :newest => heard.records.push(line_for(by_age.last_items(1)))
      :combine => heard.records.push(line_for(by_age))
    }
  }

  counts = json.object().put("accepted", accepted.size).put("sent", heard.records.size)
  heard.summary = if stopped.is_empty() {
    "done {counts.finish()}"
  } else {
    "incomplete {counts.ints("stopped", stopped).finish()}"
  }

  heard
}

// One feed of a caller that says nothing, not even `end`, unless it has been asked.
data Source {
  rows: List<Row>,
  sent_count: Int = 0,
  asked_count: Int = 0,
  returned_count: Int = 0,
  has_ended: Bool = false,
}

fn Source.next_line(edit self, feed: Int) -> Text {
  row = @rows.get(@sent_count) else {
    @has_ended = true
    return "end {feed}"
  }

  @sent_count += 1
  line_for([row])
}

// Plays that caller. `choices` picks which of the feeds that may send goes next.
fn converse(setup: Setup, rows: [Row], choices: [u8]) -> Heard {
  var sources = List.filled_by(3, feed => Source { rows: rows.filter(row => row.feed == feed) })
  var heard = Heard {}, output = "", turn = 0
  var server = session.start(plan.parse(setup.declaration()), edit output)
  loop {
    while server.advance(edit output) is :moved {}
    for line in output.lines() { hear(line, setup, edit sources, edit heard) }
    output.clear()
    if not heard.summary.is_empty() { return Heard { ..heard, stops: heard.stops.sorted() } }

    // The merge is waiting, so some feed has to have permission to send.
    ready = [0, 1, 2].filter(
      feed => not sources[feed].has_ended and sources[feed].sent_count < sources[feed].asked_count
    )
    expect not ready.is_empty()

    feed = ready[Int(choices.get(turn) else 0) % ready.size]
    turn += 1
    server.receive(sources[feed].next_line(feed), edit output)
  }
}

fn hear(line: Str, setup: Setup, edit sources: List<Source>, edit heard: Heard) {
  match line.words().list() {
    ["ready", _] => {}
    ["need", feed, count] => {
      edit source = sources[whole_number(feed)]
      expect not source.has_ended and source.sent_count == source.asked_count
      expect whole_number(count) == setup.allowance
      if setup.policy is :keep { expect source.returned_count == source.sent_count }
      source.asked_count += whole_number(count)
    }
    ["record", feed, _] => {
      sources[whole_number(feed)].returned_count += 1
      heard.records.push(line)
    }
    ["stopped", ..] => heard.stops.push(line.cut(',').0)
    else => heard.summary = line
  }
}

fn whole_number(text: Str) -> Int { text.to_int() else panic("not a number") }

test "sorted feeds merge as the model says, in any interleaving" (
  setup: Setup,
  rows: List<Row>,
  choices: List<u8>,
) {
  in_order = rows.sorted_by(row => setup.rank(row))
  expect converse(setup, in_order, choices) == model(setup, in_order)
}

test "unsorted feeds are stopped where the model says" (
  setup: Setup,
  sorted_rows: List<Row>,
  later_rows: List<Row>,
  choices: List<u8>,
) {
  rows = sorted_rows.sorted_by(row => setup.rank(row)) + later_rows
  expect converse(setup, rows, choices) == model(setup, rows)
}
