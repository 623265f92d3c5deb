// Compares drawn merges with a plain model. Their input, the model and the caller are in model/.
import ./model/drawn {
  Allowance, Damage, Gap, Interval, Row, Sent, Setup, as_drawn, in_order, own_lines, with_damage,
  with_gaps,
}
import ./model/expected { Mark, Outcome, model, stop_reason }
import ./model/player { play }

test "sorted feeds merge as the model says, in any interleaving" (
  setup: Setup,
  rows: List<Row>,
  choices: List<u8>,
) {
  input = in_order(setup, rows)
  expect play(setup, input, choices).outcome == model(setup, input)
}

test "unsorted feeds are stopped where the model says" (
  setup: Setup,
  sorted_rows: List<Row>,
  later_rows: List<Row>,
  choices: List<u8>,
) {
  input = in_order(setup, sorted_rows) + as_drawn(later_rows)
  run = play(setup, input, choices)
  expect run.outcome == model(setup, input, run.timing())
}

test "a bad or oversized record stops its feed where the model says" (
  setup: Setup,
  rows: List<Row>,
  first: Damage,
  second: Damage?,
  choices: List<u8>,
) {
  input = with_damage(with_damage(in_order(setup, rows), first, setup), second, setup)
  expect play(setup, input, choices).outcome == model(setup, input)
}

test "blanks change no record or count, and every stop names its line" (
  setup: Setup,
  rows: [Row; 8],
  damage: Damage?,
  late_rows: [Row; 2],
  gaps: List<Gap>,
  choices: List<u8>,
) {
  plain = with_damage(in_order(setup, rows), damage, setup) + as_drawn(late_rows)
  input = with_gaps(plain, gaps)
  run = play(setup, input, choices)
  expect run.outcome == model(setup, input, run.timing())

  without = play(setup, plain, choices).outcome
  expect run.outcome.records == without.records and run.outcome.summary == without.summary
  for stop in run.outcome.stops {
    expect own_lines(input, stop.feed)[stop.number - 1].json() == stop.text
  }
}

// What's left to send after a checkpoint.
fn unused(input: [Sent], mark: Mark) -> List<Sent> {
  [0, 1, 2].flat_map(feed => copy own_lines(input, feed)[mark.used[feed]..])
}

test "resuming from any checkpoint gives the rest of the unbroken merge, even once it's mended" (
  base: Setup,
  interval: Interval,
  later_allowance: Allowance,
  rows: [Row; 12],
  damage: Damage?,
  late_row: Row?,
  gaps: [Gap; 6]?,
  is_mended: Bool,
  choices: List<u8>,
) {
  setup = Setup { ..base, checkpoint_every: interval }
  var input = with_damage(in_order(setup, rows), damage, setup)
  if late_row is some(row) { input.push(Sent { row }) }
  if gaps is some(six) { input = with_gaps(input, six) }
  first = play(setup, input, choices)
  expect first.outcome == model(setup, input, first.timing())

  for edit sent in input {
    if is_mended and stop_reason(setup, sent, none) is not none { sent.flaw = none }
  }

  for i, mark in first.outcome.marks {
    later = Setup { ..setup, allowance: later_allowance }
    rest = play(later, unused(input, mark), choices.reversed(), first.tokens[i])
    expect rest.start == mark
    expect model(setup, input, rest.timing()) == Outcome {
      ..rest.outcome,
      records: first.outcome.records[..mark.sent] + rest.outcome.records,
      marks: first.outcome.marks[..i + 1] + rest.outcome.marks,
    }
  }
}

test "unless I'm warned, I can sort a stopped feed, and resume from any checkpoint" (
  base: Setup,
  rows: [Row; 10],
  late_row: Row,
  choices: List<u8>,
) {
  setup = Setup { ..base, checkpoint_every: 1 }
  first = play(setup, in_order(setup, rows) + as_drawn([late_row]), choices)
  if first.outcome.stops.any(stop => stop.is_behind) { return }

  mended = in_order(setup, rows + [late_row])
  whole = model(setup, mended)
  for i, mark in first.outcome.marks {
    rest = play(setup, unused(mended, mark), choices, first.tokens[i]).outcome
    expect first.outcome.records[..mark.sent] + rest.records == whole.records
    expect rest.summary == whole.summary
  }
}

test "whatever is sent after resuming, nothing at or before the checkpoint's key comes back" (
  base: Setup,
  rows: [Row; 6],
  other_rows: List<Row>,
  choices: List<u8>,
) {
  setup = Setup { ..base, checkpoint_every: 1 }
  input = in_order(setup, rows)
  other = in_order(setup, other_rows)
  first = play(setup, input, choices)
  for i, mark in first.outcome.marks {
    key = setup.rank(input[mark.used.sum() - 1].row)
    early = other.filter(sent => setup.rank(sent.row) <= key).map(sent => Int(sent.row.feed))
    rest = play(setup, other, choices, first.tokens[i]).outcome
    expect rest.records == model(setup, other.filter(sent => not early.has(sent.row.feed))).records
    expect Set.of(rest.stops.map(stop => stop.feed)) == Set.of(early)
    for stop in rest.stops {
      expect stop.number == mark.used[stop.feed] + 1 and stop.reason == "out_of_order"
      expect stop.is_behind
    }
  }
}

test "a field that few records have, or none, is unseen just when the model says, even after a resume" (
  base: Setup,
  rows: [Row; 6],
  pattern: Row,
  rare_row: Row,
  damage: Damage?,
  choices: List<u8>,
) {
  setup = Setup { ..base, checkpoint_every: 1 }
  thin_rows = rows.map(row => row.thinned(pattern))
  input = with_damage(in_order(setup, thin_rows + [rare_row]), damage, setup)
  first = play(setup, input, choices)
  expect first.outcome == model(setup, input)

  for i, mark in first.outcome.marks {
    rest = play(setup, unused(input, mark), choices, first.tokens[i])
    expect rest.outcome.summary == first.outcome.summary and rest.tokens == first.tokens[i + 1..]

    // With nothing more sent, only the records that the checkpoint covers count.
    expect play(setup, [], choices, first.tokens[i]).outcome.summary
      == model(setup, input[..mark.used.sum()]).summary
  }
}
