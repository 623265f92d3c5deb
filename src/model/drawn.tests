// What's drawn for a merge of three feeds, and the declaration and the records that it stands for.
import json
import ../plan { Direction, MissingPlace, Policy }

// With so few values, keys and versions often tie.
pub type Small = Int where -1 <= it <= 1
pub type Name = a | ab | b
pub type FeedNumber = Int where 0 <= it < 3
pub type Allowance = Int where 1 <= it <= 3
pub type Interval = Int where 1 <= it <= 4

pub data Row {
  feed: FeedNumber,
  name: Name?,
  id: Small?,
  version: Small?,
  amount: i8?,
  omits_nulls: Bool = false,
}

pub data Order { direction: Direction, missing: MissingPlace }

// A caller that `ends_early` may send `end` unasked, once it has sent a feed's last record.
pub data Setup {
  by_name: Order,
  by_id: Order,
  policy: Policy,
  has_version: Bool,
  allowance: Allowance,
  ends_early: Bool,
  checkpoint_every: Interval?,
}

// Every row fits in this, combined or not.
const max_record_bytes = 120

// Something that's done to a row's JSON. Some of these only matter under some declarations.
pub type Flaw =
  | padded_to_limit
  | padded_past_limit
  | cut_short
  | in_a_list
  | repeated_name
  | quoted_id
  | quoted_version
  | quoted_sum
  | spaces_past_limit

pub type Blank = empty | mixed | spaces_to_limit

// A row as the caller sends it. If it's blank, only the row's feed matters.
pub data Sent { row: Row, flaw: Flaw? = none, blank: Blank? = none }

// A blank, and its place among all the feeds' records.
pub data Gap { place: u8, feed: FeedNumber, blank: Blank }

pub fn with_gaps(take input: List<Sent>, gaps: [Gap]) -> List<Sent> {
  for gap in gaps {
    row = Row { feed: gap.feed, name: none, id: none, version: none, amount: none }
    input.insert(Int(gap.place) % (input.size + 1), Sent { row, blank: gap.blank })
  }

  input
}

table Blank.text(self) -> Text {
  :empty           => ""
  :mixed           => "\r \t"
  :spaces_to_limit => " ".repeat(max_record_bytes)
}

pub fn as_drawn(rows: [Row]) -> List<Sent> { rows.map(row => Sent { row }) }

pub fn in_order(setup: Setup, rows: [Row]) -> List<Sent> {
  as_drawn(rows.sorted_by(row => setup.rank(row)))
}

// A flaw, and its place among all the feeds' records.
pub data Damage { place: u8, flaw: Flaw }

pub fn with_damage(take input: List<Sent>, damage: Damage?, setup: Setup) -> List<Sent> {
  if damage is some(one) and not input.is_empty() and setup.notices(one.flaw) {
    input[Int(one.place) % input.size].flaw = one.flaw
  }

  input
}

pub fn Sent.json(self) -> Text {
  if @blank is some(blank) { return blank.text() }
  whole = with_only(@row.fields(), json_for([@row]))
  match @flaw {
    none => whole
    some(:padded_to_limit) => whole.pad_end(max_record_bytes)
    some(:padded_past_limit) => whole.pad_end(max_record_bytes + 1)
    some(:cut_short) => whole[..whole.size - 1]
    some(:in_a_list) => "[{whole}]"
    some(:repeated_name) => json_for([@row]).replace(`"min"`, `"max"`)
    some(:quoted_id) => `{"id":"1"}`
    some(:quoted_version) => `{"version":"1"}`
    some(:quoted_sum) => `{"sum":"1"}`
    some(:spaces_past_limit) => " ".repeat(max_record_bytes + 1)
  }
}

// Whether the declaration gives the server any reason to look at the flaw.
fn Setup.notices(self, flaw: Flaw) -> Bool {
  match flaw {
    :quoted_version => @has_version and @policy is not :keep
    :quoted_sum => @policy is :combine
    else => true
  }
}

// A row's key, as numbers that rise in the declared order.
pub type Rank = (Int, Int)

pub fn Setup.rank(self, row: Row) -> Rank {
  (@by_name.rank(row.name.map(name => Int(name))), @by_id.rank(row.id.map(id => Int(id))))
}

fn Order.rank(self, value: Int?) -> Int {
  present = value else return if @missing is :first { -100 } else { 100 }
  if @direction is :ascending { present } else { -present }
}

fn Order.json(self, field: Str, ordering: Str) -> Text {
  json.object()
    .text("field", field)
    .text("ordering", ordering)
    .text("direction", @direction.name)
    .text("missing", @missing.name)
    .finish()
}

pub fn Setup.declaration(self, resume: Text?) -> Text {
  var fields = json.object()
    .put("feeds", 3)
    .raw_list("key", [@by_name.json("name", "text"), @by_id.json("id", "number")])
    .text("duplicates", @policy.name)
    .put("allowance", Int(@allowance))
    .put("max_record_bytes", max_record_bytes)
    .opt_text("resume", resume)
  if @checkpoint_every is some(interval) { fields = fields.put("checkpoint_every", Int(interval)) }
  if @has_version and @policy is not :keep {
    fields = fields.raw("version", `{"field":"version","ordering":"number"}`)
  }

  if @policy is :combine {
    fields = fields.raw(
      "rules",
      `{"newest":"newest","oldest":"oldest","min":"min","max":"max","sum":"sum"}`,
    )
  }

  fields.finish()
}

// The record for some duplicates, given from oldest to newest, or for one row. Each row's amount is
// in five fields, one for each rule.
pub fn json_for(rows: [Row]) -> Text {
  newest = rows[rows.size - 1]
  amounts = rows.filter_map(row => row.amount.map(amount => Int(amount)))
  json.object()
    .opt_text("name", newest.name.map(name => "{name.name}"))
    .int("id", newest.id)
    .int("version", rows.filter_map(row => row.version).last())
    .int("newest", amounts.last())
    .int("oldest", amounts.first())
    .int("min", amounts.min())
    .int("max", amounts.max())
    .int("sum", if amounts.is_empty() { none } else { amounts.sum() })
    .finish()
}

pub fn Row.fields(self) -> List<Text> {
  json.parse(json_for([self])).root().entries().filter_map(member => {
    if member.value.has_value() or not @omits_nulls { "{member.name}" } else { none }
  })
}

// The record with just these fields, in the order in which they're first listed.
pub fn with_only(fields: [Text], record: Str) -> Text {
  document = json.parse(record)
  var kept = json.object()
  for field in fields { kept = kept.raw(field, document.at(field).json()) }
  kept.finish()
}

pub fn Sent.line(self) -> Text { "record {@row.feed} {@json()}" }

pub fn own_lines(input: [Sent], feed: Int) -> List<Sent> {
  input.filter(sent => sent.row.feed == feed)
}

// The row without its nulls, and without any value that `pattern` lacks.
pub fn Row.thinned(self, pattern: Row) -> Row {
  Row {
    feed: @feed,
    name: if pattern.name is none { none } else { @name },
    id: if pattern.id is none { none } else { @id },
    version: if pattern.version is none { none } else { @version },
    amount: if pattern.amount is none { none } else { @amount },
    omits_nulls: true,
  }
}
