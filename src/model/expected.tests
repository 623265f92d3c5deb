// A plain model of a merge, which sorts everything at once. It's written from README.md, and calls
// none of the server's code.
import json { Json }
import ./drawn { Rank, Row, Sent, Setup, json_for, own_lines, with_only }

// What a `stopped` line says. Of its message, there's just any record that it's said to sort
// before.
pub data Stop {
  feed: Int,
  number: Int,
  reason: Text,
  text: Text,
  before: Int?,
  is_behind: Bool = false,
}

// What a `checkpoint` line says, apart from its token.
pub data Mark { sent: Int, used: List<Int> }
pub Mark is Json

// What the caller hears, apart from requests. Feeds may be stopped in any order, so those lines are
// sorted by feed.
pub data Outcome {
  records: List<Text> = [],
  marks: List<Mark> = [],
  stops: List<Stop> = [],
  summary: Text = "",
}

// The feed of each line that the caller sent, in order, and the checkpoint that it resumed from.
// This only matters where a record is out of order, and there are checkpoints.
pub data Timing { turns: List<Int> = [], start: Mark? = none }

// When the caller sent the line at this index of a feed. The one after its last record is `end`.
fn Timing.turn_of(self, feed: Int, index: Int) -> Int {
  own_turns = List.filled_by(@turns.size, turn => Int(turn)).filter(turn => @turns[turn] == feed)
  own_turns[index - if @start is some(mark) { mark.used[feed] } else { 0 }]
}

// Whether a checkpoint was due before a stop. It's due once every feed has sent a later
// record, or ended.
fn Timing.is_due_before(
  self,
  stop: Stop,
  checkpoint: Checkpoint,
  setup: Setup,
  input: [Sent],
) -> Bool {
  if @start is some(start) and checkpoint.mark.sent <= start.sent { return true }
  [0, 1, 2].all(feed => {
    own = own_lines(input, feed)
    later = own.find_where(sent => sent.blank is none and setup.rank(sent.row) > checkpoint.key)
    @turn_of(feed, later else own.size) < @turn_of(stop.feed, stop.number - 1)
  })
}

pub fn model(setup: Setup, input: [Sent], timing: Timing = Timing {}) -> Outcome {
  stops = [0, 1, 2].filter_map(feed => first_stop(setup, own_lines(input, feed)))
  groups = accepted_groups(setup, input, stops)
  checkpoints = checkpoints_among(groups, setup, input, stops, timing)
  records = groups.flat_map(group => group.lines(setup))
  Outcome {
    records,
    marks: checkpoints.map(checkpoint => checkpoint.mark),
    stops: stops.map(stop => Stop {
      ..stop,
      is_behind: checkpoints.any(checkpoint => stop.steps_back_to(checkpoint.key, setup, input)),
    }),
    summary: last_line(setup, groups.flat_map(group => group.duplicates), records.size, stops),
  }
}

// Where a feed with these lines is stopped, if it is.
fn first_stop(setup: Setup, own: [Sent]) -> Stop? {
  for i, sent in own {
    if sent.blank is not none { continue }
    previous = own[..i].find_last_where(earlier => earlier.blank is none)
    if stop_reason(setup, sent, previous.map(at => own[at].row)) is some(reason) {
      before = if reason == "out_of_order" { previous.map(at => Int(at) + 1) } else { none }
      return Stop { feed: sent.row.feed, number: i + 1, reason, text: sent.json(), before }
    }
  }

  none
}

// Why a record stops its feed, if it does.
pub fn stop_reason(setup: Setup, sent: Sent, previous: Row?) -> Text? {
  match sent.flaw {
    some(:padded_past_limit | :spaces_past_limit) => "too_large"
    some(:cut_short | :in_a_list | :repeated_name) => "bad_record"
    some(:quoted_id | :quoted_version | :quoted_sum) => "bad_value"
    none | some(:padded_to_limit) => {
      if previous is some(row) and setup.rank(sent.row) < setup.rank(row) {
        "out_of_order"
      } else {
        none
      }
    }
  }
}

// Whether the stop is for a record that's out of order, and sorts at or before `key`.
fn Stop.steps_back_to(self, key: Rank, setup: Setup, input: [Sent]) -> Bool {
  @reason == "out_of_order" and setup.rank(own_lines(input, @feed)[@number - 1].row) <= key
}

// The accepted records that have one key, in the merged order.
data Group { key: Rank, duplicates: List<Sent> }

fn accepted_groups(setup: Setup, input: [Sent], stops: [Stop]) -> List<Group> {
  accepted = [0, 1, 2].flat_map(feed => {
    own = own_lines(input, feed)
    end = stops.first_where(stop => stop.feed == feed).map(stop => stop.number - 1) else own.size
    own[..end].filter(sent => sent.blank is none)
  })

  // Sorts are stable, so ties stay in the order of their feeds.
  in_order = accepted.sorted_by(sent => setup.rank(sent.row))
  in_order.chunks_by(sent => setup.rank(sent.row)).map(duplicates => {
    Group { key: setup.rank(duplicates[0].row), duplicates: copy duplicates }
  })
}

// What the policy makes of the duplicates. A record that isn't combined with another is exactly as
// it was sent.
fn Group.lines(self, setup: Setup) -> List<Text> {
  by_age =
    @duplicates.sorted_by(sent => if setup.has_version { sent.row.version else -100 } else { 0 })
  newest = by_age[by_age.size - 1]
  match setup.policy {
    :keep => @duplicates.map(sent => sent.line())
    :combine if @duplicates.size > 1 => {
      fields = @duplicates.flat_map(sent => sent.row.fields())
      ["record {newest.row.feed} {with_only(fields, json_for(by_age.map(sent => sent.row)))}"]
    }
    :newest | :combine => [newest.line()]
  }
}

data Checkpoint { key: Rank, mark: Mark }

fn checkpoints_among(
  groups: [Group],
  setup: Setup,
  input: [Sent],
  stops: [Stop],
  timing: Timing,
) -> List<Checkpoint> {
  interval = setup.checkpoint_every else return []
  var checkpoints = List<Checkpoint>()
  for i, group in groups {
    (covered, later) = (groups[..i + 1], groups[i + 1..])
    mark = Mark {
      sent: covered.sum(one => one.lines(setup).size),
      used: List.filled_by(3, feed => lines_for(count_from(feed, covered), own_lines(input, feed))),
    }

    checkpoint = Checkpoint { key: group.key, mark }
    if not later.is_empty()
        and mark.sent - (checkpoints.last()?.mark.sent else 0) >= interval
        and stops.all(stop => count_from(stop.feed, later) > 0)
        and stops.all(stop => {
          not stop.steps_back_to(group.key, setup, input)
            or timing.is_due_before(stop, checkpoint, setup, input)
        }) {
      checkpoints.push(checkpoint)
    }
  }

  checkpoints
}

fn count_from(feed: Int, groups: [Group]) -> Int {
  groups.sum(group => group.duplicates.count(sent => sent.row.feed == feed))
}

// The fewest of a feed's lines that have this many records that aren't blank.
fn lines_for(count: Int, own: [Sent]) -> Int {
  var lines = 0
  while own[..lines].count(sent => sent.blank is none) < count { lines += 1 }
  lines
}

fn last_line(setup: Setup, accepted: [Sent], sent_count: Int, stops: [Stop]) -> Text {
  stopped = stops.map(stop => stop.feed)
  unseen = declared_fields(setup).filter(field => {
    not accepted.is_empty() and not accepted.any(sent => sent.row.fields().has(field))
  })

  counts = json.object().put("accepted", accepted.size).put("sent", sent_count)
  if not unseen.is_empty() {
    "incomplete {counts.ints("stopped", stopped).texts("unseen", unseen).finish()}"
  } else if not stopped.is_empty() {
    "incomplete {counts.ints("stopped", stopped).finish()}"
  } else {
    "done {counts.finish()}"
  }
}

fn declared_fields(setup: Setup) -> List<Text> {
  var fields: List<Text> = ["name", "id"]
  if setup.has_version and setup.policy is not :keep { fields.push("version") }
  if setup.policy is :combine { fields += ["oldest", "min", "max", "sum"] }
  fields.sorted()
}
