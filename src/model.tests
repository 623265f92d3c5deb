// Compares whole conversations with a plain model, which sorts everything at once. The model is
// written from README.md, and calls none of the server's code.
import json { Json }
import ./caller { token_in, whole_number }
import ./output { Output }
import ./plan { Direction, MissingPlace, Policy }
import ./session

// With so few values, keys and versions often tie.
type Small = Int where -1 <= it <= 1
type Name = a | ab | b
type FeedNumber = Int where 0 <= it < 3
type Allowance = Int where 1 <= it <= 3
type Interval = Int where 1 <= it <= 4

data Row {
  feed: FeedNumber,
  name: Name?,
  id: Small?,
  version: Small?,
  amount: i8?,
  omits_nulls: Bool = false,
}

data Order { direction: Direction, missing: MissingPlace }

// A caller that `ends_early` may send `end` unasked, once it has sent a feed's last record.
data Setup {
  by_name: Order,
  by_id: Order,
  policy: Policy,
  has_version: Bool,
  allowance: Allowance,
  ends_early: Bool,
  checkpoint_every: Interval?,
}

// Every row fits in this, combined or not.
const max_record_bytes = 120

// Something that's done to a row's JSON. Some of these only matter under some declarations.
type Flaw =
  | padded_to_limit
  | padded_past_limit
  | cut_short
  | in_a_list
  | repeated_name
  | quoted_id
  | quoted_version
  | quoted_sum
  | spaces_past_limit

type Blank = empty | mixed | spaces_to_limit

// A row as the caller sends it. If it's blank, only the row's feed matters.
data Sent { row: Row, flaw: Flaw? = none, blank: Blank? = none }

// A blank, and its place among all the feeds' records.
data Gap { place: u8, feed: FeedNumber, blank: Blank }

fn with_gaps(take input: List<Sent>, gaps: [Gap]) -> List<Sent> {
  for gap in gaps {
    row = Row { feed: gap.feed, name: none, id: none, version: none, amount: none }
    input.insert(Int(gap.place) % (input.size + 1), Sent { row, blank: gap.blank })
  }

  input
}

table Blank.text(self) -> Text {
  :empty           => ""
  :mixed           => "\r \t"
  :spaces_to_limit => " ".repeat(max_record_bytes)
}

fn as_drawn(rows: [Row]) -> List<Sent> { rows.map(row => Sent { row }) }

fn in_order(setup: Setup, rows: [Row]) -> List<Sent> {
  as_drawn(rows.sorted_by(row => setup.rank(row)))
}

// A flaw, and its place among all the feeds' records.
data Damage { place: u8, flaw: Flaw }

fn with_damage(take input: List<Sent>, damage: Damage?, setup: Setup) -> List<Sent> {
  if damage is some(one) and not input.is_empty() and setup.notices(one.flaw) {
    input[Int(one.place) % input.size].flaw = one.flaw
  }

  input
}

fn Sent.json(self) -> Text {
  if @blank is some(blank) { return blank.text() }
  whole = with_only(@row.fields(), json_for([@row]))
  match @flaw {
    none => whole
    some(:padded_to_limit) => whole.pad_end(max_record_bytes)
    some(:padded_past_limit) => whole.pad_end(max_record_bytes + 1)
    some(:cut_short) => whole[..whole.size - 1]
    some(:in_a_list) => "[{whole}]"
    some(:repeated_name) => json_for([@row]).replace(`"min"`, `"max"`)
    some(:quoted_id) => `{"id":"1"}`
    some(:quoted_version) => `{"version":"1"}`
    some(:quoted_sum) => `{"sum":"1"}`
    some(:spaces_past_limit) => " ".repeat(max_record_bytes + 1)
  }
}

// Why a record stops its feed, if it does.
fn Setup.stop_reason(self, sent: Sent, previous: Row?) -> Text? {
  match sent.flaw {
    some(:padded_past_limit | :spaces_past_limit) => "too_large"
    some(:cut_short | :in_a_list | :repeated_name) => "bad_record"
    some(:quoted_id | :quoted_version | :quoted_sum) => "bad_value"
    none | some(:padded_to_limit) => {
      if previous is some(row) and @rank(sent.row) < @rank(row) { "out_of_order" } else { none }
    }
  }
}

// Whether the declaration gives the server any reason to look at the flaw.
fn Setup.notices(self, flaw: Flaw) -> Bool {
  match flaw {
    :quoted_version => @has_version and @policy is not :keep
    :quoted_sum => @policy is :combine
    else => true
  }
}

// A row's key, as numbers that rise in the declared order.
type Rank = (Int, Int)

fn Setup.rank(self, row: Row) -> Rank {
  (@by_name.rank(row.name.map(name => Int(name))), @by_id.rank(row.id.map(id => Int(id))))
}

fn Order.rank(self, value: Int?) -> Int {
  present = value else return if @missing is :first { -100 } else { 100 }
  if @direction is :ascending { present } else { -present }
}

fn Order.json(self, field: Str, ordering: Str) -> Text {
  json.object()
    .text("field", field)
    .text("ordering", ordering)
    .text("direction", @direction.name)
    .text("missing", @missing.name)
    .finish()
}

fn Setup.declaration(self, resume: Text?) -> Text {
  var fields = json.object()
    .put("feeds", 3)
    .raw_list("key", [@by_name.json("name", "text"), @by_id.json("id", "number")])
    .text("duplicates", @policy.name)
    .put("allowance", Int(@allowance))
    .put("max_record_bytes", max_record_bytes)
    .opt_text("resume", resume)
  if @checkpoint_every is some(interval) { fields = fields.put("checkpoint_every", Int(interval)) }
  if @has_version and @policy is not :keep {
    fields = fields.raw("version", `{"field":"version","ordering":"number"}`)
  }

  if @policy is :combine {
    fields = fields.raw(
      "rules",
      `{"newest":"newest","oldest":"oldest","min":"min","max":"max","sum":"sum"}`,
    )
  }

  fields.finish()
}

fn Setup.declared_fields(self) -> List<Text> {
  var fields: List<Text> = ["name", "id"]
  if @has_version and @policy is not :keep { fields.push("version") }
  if @policy is :combine { fields += ["oldest", "min", "max", "sum"] }
  fields.sorted()
}

// The record for some duplicates, given from oldest to newest, or for one row. Each row's amount is
// in five fields, one for each rule.
fn json_for(rows: [Row]) -> Text {
  newest = rows[rows.size - 1]
  amounts = rows.filter_map(row => row.amount.map(amount => Int(amount)))
  json.object()
    .opt_text("name", newest.name.map(name => "{name.name}"))
    .int("id", newest.id)
    .int("version", rows.filter_map(row => row.version).last())
    .int("newest", amounts.last())
    .int("oldest", amounts.first())
    .int("min", amounts.min())
    .int("max", amounts.max())
    .int("sum", if amounts.is_empty() { none } else { amounts.sum() })
    .finish()
}

fn Row.fields(self) -> List<Text> {
  json.parse(json_for([self])).root().entries().filter_map(member => {
    if member.value.has_value() or not @omits_nulls { "{member.name}" } else { none }
  })
}

// The record with just these fields, in the order in which they're first listed.
fn with_only(fields: [Text], record: Str) -> Text {
  document = json.parse(record)
  var kept = json.object()
  for field in fields { kept = kept.raw(field, document.at(field).json()) }
  kept.finish()
}

fn Sent.line(self) -> Text { "record {@row.feed} {@json()}" }

// What a `stopped` line says. Of its message, there's just any record that it's said to sort
// before.
data Stop {
  feed: Int,
  number: Int,
  reason: Text,
  text: Text,
  before: Int?,
  is_behind: Bool = false,
}

// What a `checkpoint` line says, apart from its token.
data Mark is Json { sent: Int, used: List<Int> }

// What the caller hears, apart from requests. Feeds may be stopped in any order, so those lines are
// sorted by feed.
data Outcome {
  records: List<Text> = [],
  marks: List<Mark> = [],
  stops: List<Stop> = [],
  summary: Text = "",
}

// The feed of each line that the caller sent, in order, and the checkpoint that it resumed from.
// This only matters where a record is out of order, and there are checkpoints.
data Timing { turns: List<Int> = [], start: Mark? = none }

// When the caller sent the line at this index of a feed. The one after its last record is `end`.
fn Timing.turn_of(self, feed: Int, index: Int) -> Int {
  own_turns = List.filled_by(@turns.size, turn => Int(turn)).filter(turn => @turns[turn] == feed)
  own_turns[index - if @start is some(mark) { mark.used[feed] } else { 0 }]
}

// Whether a checkpoint was due before a stop. It's due once every feed has sent a later
// record, or ended.
fn Timing.is_due_before(
  self,
  stop: Stop,
  checkpoint: Checkpoint,
  setup: Setup,
  input: [Sent],
) -> Bool {
  if @start is some(start) and checkpoint.mark.sent <= start.sent { return true }
  [0, 1, 2].all(feed => {
    own = own_lines(input, feed)
    later = own.find_where(sent => sent.blank is none and setup.rank(sent.row) > checkpoint.key)
    @turn_of(feed, later else own.size) < @turn_of(stop.feed, stop.number - 1)
  })
}

fn own_lines(input: [Sent], feed: Int) -> List<Sent> { input.filter(sent => sent.row.feed == feed) }

fn model(setup: Setup, input: [Sent], timing: Timing = Timing {}) -> Outcome {
  stops = [0, 1, 2].filter_map(feed => first_stop(setup, own_lines(input, feed)))
  groups = accepted_groups(setup, input, stops)
  checkpoints = checkpoints_among(groups, setup, input, stops, timing)
  records = groups.flat_map(group => group.lines(setup))
  Outcome {
    records,
    marks: checkpoints.map(checkpoint => checkpoint.mark),
    stops: stops.map(stop => Stop {
      ..stop,
      is_behind: checkpoints.any(checkpoint => stop.steps_back_to(checkpoint.key, setup, input)),
    }),
    summary: last_line(setup, groups.flat_map(group => group.duplicates), records.size, stops),
  }
}

// Where a feed with these lines is stopped, if it is.
fn first_stop(setup: Setup, own: [Sent]) -> Stop? {
  for i, sent in own {
    if sent.blank is not none { continue }
    previous = own[..i].find_last_where(earlier => earlier.blank is none)
    if setup.stop_reason(sent, previous.map(at => own[at].row)) is some(reason) {
      before = if reason == "out_of_order" { previous.map(at => Int(at) + 1) } else { none }
      return Stop { feed: sent.row.feed, number: i + 1, reason, text: sent.json(), before }
    }
  }

  none
}

// Whether the stop is for a record that's out of order, and sorts at or before `key`.
fn Stop.steps_back_to(self, key: Rank, setup: Setup, input: [Sent]) -> Bool {
  @reason == "out_of_order" and setup.rank(own_lines(input, @feed)[@number - 1].row) <= key
}

// The accepted records that have one key, in the merged order.
data Group { key: Rank, duplicates: List<Sent> }

fn accepted_groups(setup: Setup, input: [Sent], stops: [Stop]) -> List<Group> {
  accepted = [0, 1, 2].flat_map(feed => {
    own = own_lines(input, feed)
    end = stops.first_where(stop => stop.feed == feed).map(stop => stop.number - 1) else own.size
    own[..end].filter(sent => sent.blank is none)
  })

  // Sorts are stable, so ties stay in the order of their feeds.
  in_order = accepted.sorted_by(sent => setup.rank(sent.row))
  in_order.chunks_by(sent => setup.rank(sent.row)).map(duplicates => {
    Group { key: setup.rank(duplicates[0].row), duplicates: copy duplicates }
  })
}

// What the policy makes of the duplicates. A record that isn't combined with another is exactly as
// it was sent.
fn Group.lines(self, setup: Setup) -> List<Text> {
  by_age =
    @duplicates.sorted_by(sent => if setup.has_version { sent.row.version else -100 } else { 0 })
  newest = by_age[by_age.size - 1]
  match setup.policy {
    :keep => @duplicates.map(sent => sent.line())
    :combine if @duplicates.size > 1 => {
      fields = @duplicates.flat_map(sent => sent.row.fields())
      ["record {newest.row.feed} {with_only(fields, json_for(by_age.map(sent => sent.row)))}"]
    }
    :newest | :combine => [newest.line()]
  }
}

data Checkpoint { key: Rank, mark: Mark }

fn checkpoints_among(
  groups: [Group],
  setup: Setup,
  input: [Sent],
  stops: [Stop],
  timing: Timing,
) -> List<Checkpoint> {
  interval = setup.checkpoint_every else return []
  var checkpoints = List<Checkpoint>()
  for i, group in groups {
    (covered, later) = (groups[..i + 1], groups[i + 1..])
    mark = Mark {
      sent: covered.sum(one => one.lines(setup).size),
      used: List.filled_by(3, feed => lines_for(count_from(feed, covered), own_lines(input, feed))),
    }

    checkpoint = Checkpoint { key: group.key, mark }
    if not later.is_empty()
        and mark.sent - (checkpoints.last()?.mark.sent else 0) >= interval
        and stops.all(stop => count_from(stop.feed, later) > 0)
        and stops.all(stop => {
          not stop.steps_back_to(group.key, setup, input)
            or timing.is_due_before(stop, checkpoint, setup, input)
        }) {
      checkpoints.push(checkpoint)
    }
  }

  checkpoints
}

fn count_from(feed: Int, groups: [Group]) -> Int {
  groups.sum(group => group.duplicates.count(sent => sent.row.feed == feed))
}

fn last_line(setup: Setup, accepted: [Sent], sent_count: Int, stops: [Stop]) -> Text {
  stopped = stops.map(stop => stop.feed)
  unseen = setup.declared_fields().filter(field => {
    not accepted.is_empty() and not accepted.any(sent => sent.row.fields().has(field))
  })

  counts = json.object().put("accepted", accepted.size).put("sent", sent_count)
  if not unseen.is_empty() {
    "incomplete {counts.ints("stopped", stopped).texts("unseen", unseen).finish()}"
  } else if not stopped.is_empty() {
    "incomplete {counts.ints("stopped", stopped).finish()}"
  } else {
    "done {counts.finish()}"
  }
}

// The fewest of a feed's lines that have this many records that aren't blank.
fn lines_for(count: Int, own: [Sent]) -> Int {
  var lines = 0
  while own[..lines].count(sent => sent.blank is none) < count { lines += 1 }
  lines
}

// One feed of the caller. It goes on sending after it has been stopped, as if it hadn't heard yet.
data Source {
  records: List<Sent>,
  sent_count: Int = 0,
  asked_count: Int = 0,
  returned_count: Int = 0,
  has_ended: Bool = false,
  is_stopped: Bool = false,
}

fn Source.is_asked(self) -> Bool { not @has_ended and @sent_count < @asked_count }

fn Source.can_end(self) -> Bool { not @has_ended and @sent_count == @records.size }

fn Source.next_line(edit self, feed: Int) -> Text {
  sent = @records.get(@sent_count) else {
    @has_ended = true
    return "end {feed}"
  }

  @sent_count += 1
  sent.line()
}

// A feed is only asked once it has used up its allowance, and the merge is waiting on it.
fn Source.hear_need(edit self, count: Int, setup: Setup) {
  expect not @has_ended and not @is_stopped and @sent_count == @asked_count
  expect count == setup.allowance
  if setup.policy is :keep {
    expect @returned_count == @records[..@sent_count].count(sent => sent.blank is none)
  }

  @asked_count += count
}

// All that a caller knows after one merge. The model predicts the outcome, given the timing.
data Run {
  outcome: Outcome = Outcome {},
  start: Mark? = none,  // what a resumed merge's `ready` says
  tokens: List<Text> = [],
  turns: List<Int> = [],
}

fn Run.timing(self) -> Timing { Timing { turns: @turns, start: @start } }

// Plays that caller. `choices` picks which of the feeds that may send goes next.
fn play(setup: Setup, input: [Sent], choices: [u8], resume: Text? = none) -> Run {
  var sources = List.filled_by(3, feed => Source { records: own_lines(input, feed) })
  var run = Run {}, output = Output()
  var server = session.start(plan.parse(setup.declaration(resume)), edit output)
  loop {
    while server.advance(edit output) is :moved {}
    for line in output.unsent.lines() { run.hear(line, setup, edit sources) }
    output.mark_sent()
    if not run.outcome.summary.is_empty() {
      expect (run.start is none) == (resume is none)
      run.outcome.stops.sort_by(stop => stop.feed)
      return run
    }

    // The merge is waiting, so some feed that it would listen to has to have permission to send.
    expect sources.any(source => source.is_asked() and not source.is_stopped)

    ready = [0, 1, 2].filter(
      feed => sources[feed].is_asked() or (setup.ends_early and sources[feed].can_end())
    )
    feed = ready[Int(choices.get(run.turns.size) else 0) % ready.size]
    run.turns.push(feed)
    server.receive(sources[feed].next_line(feed), edit output)
  }
}

fn Run.hear(edit self, line: Str, setup: Setup, edit sources: List<Source>) {
  expect @outcome.summary.is_empty()
  match line.words().list() {
    ["ready", fields] => if fields.contains("used") { @start = json.decode<Mark>(fields) }
    ["need", feed, count] => sources[whole_number(feed)].hear_need(whole_number(count), setup)
    ["record", feed, ..] => {
      sources[whole_number(feed)].returned_count += 1
      @outcome.records.push(line)
    }
    ["checkpoint", fields] => {
      mark = json.decode<Mark>(fields)
      expect mark.sent == (@start?.sent else 0) + @outcome.records.size
      @outcome.marks.push(mark)
      @tokens.push(token_in(line) else panic("no token"))
    }
    ["stopped", feed, ..] => {
      sources[whole_number(feed)].is_stopped = true
      @outcome.stops.push(read_stop(whole_number(feed), line.trim_prefix("stopped {feed} ")))
    }
    else => @outcome.summary = line
  }
}

fn read_stop(feed: Int, fields: Str) -> Stop {
  details = json.parse(fields)
  Stop {
    feed,
    number: details.at("record").int(),
    reason: details.at("reason").text(),
    text: details.at("text").text(),
    before: details.at("message").text().strip_prefix("it sorts before record ")?.to_int(),
    is_behind: details.root().get("behind_checkpoint") is not none,
  }
}

test "sorted feeds merge as the model says, in any interleaving" (
  setup: Setup,
  rows: List<Row>,
  choices: List<u8>,
) {
  input = in_order(setup, rows)
  expect play(setup, input, choices).outcome == model(setup, input)
}

test "unsorted feeds are stopped where the model says" (
  setup: Setup,
  sorted_rows: List<Row>,
  later_rows: List<Row>,
  choices: List<u8>,
) {
  input = in_order(setup, sorted_rows) + as_drawn(later_rows)
  run = play(setup, input, choices)
  expect run.outcome == model(setup, input, run.timing())
}

test "a bad or oversized record stops its feed where the model says" (
  setup: Setup,
  rows: List<Row>,
  first: Damage,
  second: Damage?,
  choices: List<u8>,
) {
  input = with_damage(with_damage(in_order(setup, rows), first, setup), second, setup)
  expect play(setup, input, choices).outcome == model(setup, input)
}

test "blanks change no record or count, and every stop names its line" (
  setup: Setup,
  rows: [Row; 8],
  damage: Damage?,
  late_rows: [Row; 2],
  gaps: List<Gap>,
  choices: List<u8>,
) {
  plain = with_damage(in_order(setup, rows), damage, setup) + as_drawn(late_rows)
  input = with_gaps(plain, gaps)
  run = play(setup, input, choices)
  expect run.outcome == model(setup, input, run.timing())

  without = play(setup, plain, choices).outcome
  expect run.outcome.records == without.records and run.outcome.summary == without.summary
  for stop in run.outcome.stops {
    expect own_lines(input, stop.feed)[stop.number - 1].json() == stop.text
  }
}

// What's left to send after a checkpoint.
fn Mark.unused(self, input: [Sent]) -> List<Sent> {
  [0, 1, 2].flat_map(feed => copy own_lines(input, feed)[@used[feed]..])
}

test "resuming from any checkpoint gives the rest of the unbroken merge, even once it's mended" (
  drawn: Setup,
  interval: Interval,
  later_allowance: Allowance,
  rows: [Row; 12],
  damage: Damage?,
  late_row: Row?,
  gaps: [Gap; 6]?,
  is_mended: Bool,
  choices: List<u8>,
) {
  setup = Setup { ..drawn, checkpoint_every: interval }
  var input = with_damage(in_order(setup, rows), damage, setup)
  if late_row is some(row) { input.push(Sent { row }) }
  if gaps is some(six) { input = with_gaps(input, six) }
  first = play(setup, input, choices)
  expect first.outcome == model(setup, input, first.timing())

  for edit sent in input {
    if is_mended and setup.stop_reason(sent, none) is not none { sent.flaw = none }
  }

  for i, mark in first.outcome.marks {
    later = Setup { ..setup, allowance: later_allowance }
    rest = play(later, mark.unused(input), choices.reversed(), first.tokens[i])
    expect rest.start == mark
    expect model(setup, input, rest.timing()) == Outcome {
      ..rest.outcome,
      records: first.outcome.records[..mark.sent] + rest.outcome.records,
      marks: first.outcome.marks[..i + 1] + rest.outcome.marks,
    }
  }
}

test "unless I'm warned, I can sort a stopped feed, and resume from any checkpoint" (
  drawn: Setup,
  rows: [Row; 10],
  late_row: Row,
  choices: List<u8>,
) {
  setup = Setup { ..drawn, checkpoint_every: 1 }
  first = play(setup, in_order(setup, rows) + as_drawn([late_row]), choices)
  if first.outcome.stops.any(stop => stop.is_behind) { return }

  mended = in_order(setup, rows + [late_row])
  whole = model(setup, mended)
  for i, mark in first.outcome.marks {
    rest = play(setup, mark.unused(mended), choices, first.tokens[i]).outcome
    expect first.outcome.records[..mark.sent] + rest.records == whole.records
    expect rest.summary == whole.summary
  }
}

test "whatever is sent after resuming, nothing at or before the checkpoint's key comes back" (
  drawn: Setup,
  rows: [Row; 6],
  other_rows: List<Row>,
  choices: List<u8>,
) {
  setup = Setup { ..drawn, checkpoint_every: 1 }
  input = in_order(setup, rows)
  other = in_order(setup, other_rows)
  first = play(setup, input, choices)
  for i, mark in first.outcome.marks {
    key = setup.rank(input[mark.used.sum() - 1].row)
    early = other.filter(sent => setup.rank(sent.row) <= key).map(sent => Int(sent.row.feed))
    rest = play(setup, other, choices, first.tokens[i]).outcome
    expect rest.records == model(setup, other.filter(sent => not early.has(sent.row.feed))).records
    expect Set.of(rest.stops.map(stop => stop.feed)) == Set.of(early)
    for stop in rest.stops {
      expect stop.number == mark.used[stop.feed] + 1 and stop.reason == "out_of_order"
      expect stop.is_behind
    }
  }
}

// The row without its nulls, and without any value that `pattern` lacks.
fn Row.thinned(self, pattern: Row) -> Row {
  Row {
    feed: @feed,
    name: if pattern.name is none { none } else { @name },
    id: if pattern.id is none { none } else { @id },
    version: if pattern.version is none { none } else { @version },
    amount: if pattern.amount is none { none } else { @amount },
    omits_nulls: true,
  }
}

test "a field that few records have, or none, is unseen just when the model says, even after a resume" (
  drawn: Setup,
  rows: [Row; 6],
  pattern: Row,
  rare_row: Row,
  damage: Damage?,
  choices: List<u8>,
) {
  setup = Setup { ..drawn, checkpoint_every: 1 }
  thin_rows = rows.map(row => row.thinned(pattern))
  input = with_damage(in_order(setup, thin_rows + [rare_row]), damage, setup)
  first = play(setup, input, choices)
  expect first.outcome == model(setup, input)

  for i, mark in first.outcome.marks {
    rest = play(setup, mark.unused(input), choices, first.tokens[i])
    expect rest.outcome.summary == first.outcome.summary and rest.tokens == first.tokens[i + 1..]

    // With nothing more sent, only the records that the checkpoint covers count.
    expect play(setup, [], choices, first.tokens[i]).outcome.summary
      == model(setup, input[..mark.used.sum()]).summary
  }
}
