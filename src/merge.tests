fn Merge.send(edit self, feed: Int, key: u8) -> Verdict {
  @offer(feed, Record { key: [key], text: "" })
}

// Takes all that can go out, as "KEY from FEED", with a "+" where that gave the feed an allowance.
fn Merge.drain(edit self) -> List<Text> {
  var output = List<Text>()
  while @next() is some(step) {
    output.push(
      "{step.entry.record.key[0]} from {step.entry.feed}" + if step.has_granted { "+" } else { "" }
    )
  }

  output
}

test "nothing goes out until every open feed has a record" {
  var merge = Merge(3, 2)
  expect merge.send(0, 5) == :accepted and merge.send(1, 3) == :accepted
  expect merge.drain() == []

  merge.end(2)
  expect merge.drain() == ["3 from 1"]
  expect not merge.is_finished()

  merge.end(1)
  merge.end(0)
  expect merge.drain() == ["5 from 0"]
  expect merge.is_finished()
}

test "a tie goes to the lower feed, even if its record comes later" {
  var merge = Merge(2, 2)
  expect merge.send(1, 7) == :accepted and merge.send(0, 7) == :accepted
  expect merge.drain() == ["7 from 0"]
  expect merge.send(0, 7) == :accepted
  merge.end(0)
  expect merge.drain() == ["7 from 0", "7 from 1"]
}

test "only the feed that has run dry gets a new allowance" {
  var merge = Merge(2, 2)
  for (feed, key) in [(0, u8(1)), (0, 2), (1, 8), (1, 9)] {
    expect merge.send(feed, key) == :accepted
  }

  expect merge.drain() == ["1 from 0", "2 from 0+"]
  expect merge.feeds.map(feed => feed.allowance) == [2, 0]
}

test "a feed that steps backward is stopped, and its earlier records still go out" {
  var merge = Merge(1, 3)
  expect merge.send(0, 4) == :accepted
  expect merge.send(0, 3) == :stepped_backward

  merge.end(0)
  expect merge.feeds[0].state == :stopped
  expect merge.drain() == ["4 from 0"]
  expect merge.is_finished()
}

test "a resumed merge goes on with its record numbers, and leaves blanks out of its count" {
  var merge =
    Merge(2, 2, Checkpoint { sent_count: 4, used_counts: [5, 2], key: [3], blank_count: 3 })
  expect merge.send(0, 4) == :accepted and merge.send(1, 9) == :accepted
  expect merge.next()?.entry.number == 6
  expect merge.feeds.map(feed => feed.used_count) == [6, 2] and merge.merged_count == 5
}
