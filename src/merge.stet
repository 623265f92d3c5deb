// The merge itself: which record goes out next, and which feeds may send.
//
// A record can only go out while every open feed has one held here, since a feed with none might
// yet send something earlier. The merge is then "waiting on" that feed. A feed gets a new allowance
// just when the merge is waiting on it, and it has used up the last one.
import ./checkpoint { Checkpoint }
import ./plan { Allowance, FeedCount }
import ./record { Record }
import ./sort_key { SortKey }

// An accepted record, with its feed and its place in that feed, counting from 1.
pub data Entry { feed: Int, number: Int, record: Record }

// A record that was passed over, in the same terms.
pub data Blank { feed: Int, number: Int }

// The order of the output.
pub fn comes_before(a: Entry, b: Entry) -> Bool {
  if a.record.key != b.record.key { return a.record.key < b.record.key }
  if a.feed != b.feed { return a.feed < b.feed }
  a.number < b.number
}

// The same order, as the spec gives it: by key, with ties settled by feed number. Within a feed,
// records stay as they came.
pub spec fn may_precede(a: Entry, b: Entry) -> Bool {
  a.record.key <= b.record.key
    and (if a.record.key == b.record.key { a.feed <= b.feed })
    and (if a.record.key == b.record.key and a.feed == b.feed { a.number <= b.number })
}

pub type FeedState = open | ended | stopped

// In a resumed merge, `record_count`, `last_number` and `used_count` start at the checkpoint's.
pub data Feed {
  state: FeedState = :open,
  allowance: Int,  // how many more records it may send
  held_count: Int = 0,  // how many of its accepted records haven't gone out yet
  record_count: Int,  // how many it has had, blank or not, apart from one that stopped it
  last_number: Int,  // the number of the last that was accepted
  used_count: Int,  // the number of the last that has gone out
  last_key: SortKey = [],  // No key is less than the empty one.
  refused_key: SortKey? = none,  // that of the record that stopped it, if that was out of order
}

pub fn Feed.is_awaited(self) -> Bool { @state is :open and @held_count == 0 }

pub fn Feed.may_send(self) -> Bool { @state is :open and @allowance > 0 }

// Gives the feed a full allowance if the merge can't go on without one, and returns whether it did.
fn Feed.grant_if_needed(edit self, full_allowance: Allowance) -> Bool {
  is_needed = @is_awaited() and @allowance == 0
  if is_needed { @allowance = full_allowance }
  is_needed
}

// Whether the feed's last accepted record is `entry`, or belongs after it.
spec fn has_reached(feed: Feed, feed_number: Int, entry: Entry) -> Bool {
  latest = Record { key: feed.last_key, text: "" }
  may_precede(entry, Entry { feed: feed_number, number: feed.last_number, record: latest })
}

pub type Merge {
  pub readonly full_allowance: Allowance,
  pub readonly feeds: List<Feed>,
  pub readonly resumed_from: Checkpoint?,
  pub readonly merged_count: Int,  // how many records have gone out, even before that checkpoint
  held: Heap<Entry> = Heap(),
  awaited_count: Int,
  checkpoint_cutoff: SortKey? = none,  // Checkpoints are left out from this key on.
  pub readonly accepted: ProofOnly<List<Entry>> = proof_only([]),  // all that `offer` has accepted
  pub readonly sent: ProofOnly<List<Entry>> = proof_only([]),  // all that `next` has returned
  pub readonly blanks: ProofOnly<List<Blank>> = proof_only([]),  // all that have been passed over
}
  // The output is in order.
  claim every i in 1..@sent.size { may_precede(@sent[i - 1], @sent[i]) }

  // No record is lost, repeated or made up.
  claim is_permutation(@sent + @held.items(), @accepted)

  // Nothing that's held, or that an open feed could still get accepted, belongs before the last
  // record that went out.
  claim if @sent.last() is some(last) {
    every entry in @held.items() { may_precede(last, entry) }
  }
  claim if @sent.last() is some(last) {
    every i in 0..@feeds.size {
      if @feeds[i].state is :open { has_reached(@feeds[i], i, last) }
    }
  }

  claim is_heap(@held.items(), comes_before)

  // A feed that has been stopped stays stopped, and nothing more of it is accepted.
  claim every method {
    @feeds.size == old @feeds.size and every i, before in old @feeds {
      if before.state is :stopped {
        @feeds[i].state is :stopped
          and @feeds[i].record_count == before.record_count
          and @feeds[i].last_number == before.last_number
          and @feeds[i].refused_key == before.refused_key
      }
    }
  }

  // The counts are right, and no held record is ahead of its feed.
  claim @awaited_count == @feeds.count(feed => feed.is_awaited())
  claim every entry in @held.items() {
    0 <= entry.feed < @feeds.size and has_reached(@feeds[entry.feed], entry.feed, entry)
  }
  claim every i in 0..@feeds.size {
    @feeds[i].held_count == @held.items().count(entry => entry.feed == i)
  }

  claim @merged_count == skipped_total(@resumed_from) + @sent.size
  claim every entry in @accepted {
    0 <= entry.feed < @feeds.size
      and skipped_count(@resumed_from, entry.feed) < entry.number <= @feeds[entry.feed].last_number
  }
  claim every i, feed in @feeds {
    skipped_count(@resumed_from, i) <= feed.used_count <= feed.last_number <= feed.record_count
  }

  // Each of a feed's numbers belongs to just one record, which was either accepted or blank.
  claim every i, feed in @feeds {
    every number in skipped_count(@resumed_from, i) + 1..feed.record_count + 1 {
      @accepted.count(entry => entry.feed == i and entry.number == number)
          + @blanks.count(blank => blank.feed == i and blank.number == number)
        == 1
    }
  }
  claim every blank in @blanks {
    0 <= blank.feed < @feeds.size and blank.number <= @feeds[blank.feed].record_count
  }

  // A resumed merge accepts nothing that sorts at or before its checkpoint's key.
  claim every method { @resumed_from == old @resumed_from }
  claim if @resumed_from is some(place) {
    place.used_counts.size == @feeds.size
      and every entry in @accepted { entry.record.key > place.key }
  }

  // A feed's `last_key` is the greatest that it has had accepted, and `last_number` goes with it.
  claim every entry in @accepted { entry.record.key <= @feeds[entry.feed].last_key }
  claim every i, feed in @feeds {
    feed.last_key == [] or any entry in @accepted {
      entry.feed == i and entry.number == feed.last_number and entry.record.key == feed.last_key
    }
  }

  // The cutoff is the least `last_key` or `refused_key` of any stopped feed.
  claim every feed in @feeds {
    if feed.state is :stopped {
      @checkpoint_cutoff is some(cutoff) and cutoff <= feed.last_key
    }
  }
  claim every feed in @feeds {
    if feed.refused_key is some(key) {
      feed.state is :stopped and @checkpoint_cutoff is some(cutoff) and cutoff <= key
    }
  }
  claim if @checkpoint_cutoff is some(cutoff) {
    any feed in @feeds {
      feed.state is :stopped and (feed.last_key == cutoff or feed.refused_key == cutoff)
    }
  }

  // Each feed's records go out in turn, so those that have gone are just its first few.
  claim every entry in @sent { entry.number <= @feeds[entry.feed].used_count }
  claim every entry in @held.items() {
    @feeds[entry.feed].used_count < entry.number <= @feeds[entry.feed].last_number
  }
  claim every a in @held.items() {
    every b in @held.items() {
      if a.feed == b.feed and a.number <= b.number { a.record.key <= b.record.key }
    }
  }
  claim every i, feed in @feeds {
    feed.used_count == skipped_count(@resumed_from, i)
      or any entry in @sent { entry.feed == i and entry.number == feed.used_count }
  }

  // Whatever arrives later, a checkpoint that was true stays true.
  claim every method {
    every place: Checkpoint {
      if (old self).is_divided_by(place) { @is_divided_by(place) }
    }
  }

  // Whenever the merge is waiting on a feed, that feed has permission to send.
  claim every feed in @feeds {
    if feed.is_awaited() { feed.may_send() }
  }

  // What a feed has here, and what it may still send, never add up to more than one allowance.
  claim every feed in @feeds {
    feed.allowance >= 0 and feed.held_count + feed.allowance <= @full_allowance
  }

// The merge begins by waiting on every feed, so each has a full allowance.
pub fn Merge.new(
  feed_count: FeedCount,
  allowance: Allowance,
  take resumed_from: Checkpoint? = none,
) -> Merge {
  require if resumed_from is some(place) { place.used_counts.size == feed_count }

  claim result.sent == [] and result.accepted == [] and result.blanks == []
  claim result.feeds.size == feed_count and result.full_allowance == allowance
  claim result.resumed_from == resumed_from
  claim every i, feed in result.feeds {
    feed.is_awaited()
      and feed.allowance == allowance
      and feed.record_count == skipped_count(resumed_from, i)
  }

  // A feed's first record can't step backward.
  claim every feed in result.feeds { feed.last_key == [] }

  Merge {
    full_allowance: allowance,
    feeds: List.filled_by(feed_count, i => {
      used_count = if resumed_from is some(place) { place.used_counts[i] } else { 0 }
      Feed { allowance, record_count: used_count, last_number: used_count, used_count }
    }),
    merged_count: resumed_from.map(place => place.used_counts.sum() - place.blank_count) else 0,
    resumed_from,
    awaited_count: feed_count,
  }
}

// How many of a feed's records were used before the merge was resumed.
pub spec fn skipped_count(resumed_from: Checkpoint?, feed: Int) -> Int {
  if resumed_from is some(place) and 0 <= feed < place.used_counts.size {
    place.used_counts[feed]
  } else {
    0
  }
}

// How many records were accepted before the merge was resumed.
pub spec fn skipped_total(resumed_from: Checkpoint?) -> Int {
  if resumed_from is some(place) { place.used_counts.sum() - place.blank_count } else { 0 }
}

// Whether a key is one that a merge may still send, given where it was resumed from.
pub spec fn is_after(key: [u8], resumed_from: Checkpoint?) -> Bool {
  if resumed_from is some(place) { key > place.key }
}

pub type Verdict = accepted | stepped_backward | not_after_checkpoint

// Takes a feed's next record, or stops the feed if the record is out of order.
pub fn Merge.offer(edit self, feed: Int, take record: Record) -> Verdict {
  require 0 <= feed < @feeds.size and @feeds[feed].may_send()

  // A record is refused just when it sorts before its feed's last one, or not after the checkpoint
  // that the merge resumed from, and that stops the feed.
  claim (result is :accepted)
    == (record.key >= (old @feeds)[feed].last_key and is_after(record.key, @resumed_from))
  claim (result is :stepped_backward) == (record.key < (old @feeds)[feed].last_key)
  claim @sent == old @sent and @blanks == old @blanks
  claim if (old self).is_between_keys() { @is_between_keys() }
  claim every i, before in old @feeds {
    if i != feed { @feeds[i] == before }
  }

  claim if result is :accepted {
    @accepted == old @accepted + [Entry { feed, number: @feeds[feed].record_count, record }]
      and @feeds[feed].record_count == (old @feeds)[feed].record_count + 1
      and @feeds[feed].last_number == @feeds[feed].record_count
      and @feeds[feed].last_key == record.key
      and @feeds[feed].state is :open
      and @feeds[feed].allowance == (old @feeds)[feed].allowance - 1
  } else {
    @accepted == old @accepted
      and @feeds[feed] == Feed { ..(old @feeds)[feed], state: :stopped, refused_key: record.key }
  }

  if record.key < @feeds[feed].last_key {
    @stop(feed, record.key)
    return :stepped_backward
  }

  if @resumed_from is some(place) and record.key <= place.key {
    @stop(feed, record.key)
    return :not_after_checkpoint
  }

  edit source = @feeds[feed]
  if source.is_awaited() { @awaited_count -= 1 }
  source.allowance -= 1
  source.held_count += 1
  source.record_count += 1
  source.last_number = source.record_count
  source.last_key = record.key
  entry = Entry { feed, number: source.last_number, record }
  @accepted = proof_only(@accepted + [entry])
  @held.push(entry, comes_before)
  :accepted
}

// Takes a feed's next record, which is blank. Returns true if the feed has been given a full
// allowance, and has to be told.
pub fn Merge.pass_over(edit self, feed: Int) -> Bool {
  require 0 <= feed < @feeds.size and @feeds[feed].may_send()

  claim @sent == old @sent and @accepted == old @accepted
  claim @blanks == old @blanks + [Blank { feed, number: @feeds[feed].record_count }]
  claim if (old self).is_between_keys() { @is_between_keys() }
  claim every i, before in old @feeds {
    if i != feed { @feeds[i] == before }
  }

  // It takes a number and one of the allowance, and nothing else about the feed changes.
  spec was = (old @feeds)[feed]
  claim result == (was.is_awaited() and was.allowance == 1)
  claim @feeds[feed] == Feed {
    ..was,
    record_count: was.record_count + 1,
    allowance: if result { @full_allowance } else { was.allowance - 1 },
  }

  edit source = @feeds[feed]
  source.allowance -= 1
  source.record_count += 1
  @blanks = proof_only(@blanks + [Blank { feed, number: source.record_count }])
  source.grant_if_needed(@full_allowance)
}

// Ends a feed, unless it has already ended or been stopped. Its held records still go out.
pub fn Merge.end(edit self, feed: Int) {
  require 0 <= feed < @feeds.size

  claim @sent == old @sent and @accepted == old @accepted and @blanks == old @blanks
  claim if (old self).is_between_keys() { @is_between_keys() }
  claim every i, before in old @feeds {
    @feeds[i]
      == if i == feed and before.state is :open { Feed { ..before, state: :ended } } else { before }
  }

  edit source = @feeds[feed]
  if source.state is not :open { return }
  if source.is_awaited() { @awaited_count -= 1 }
  source.state = :ended
}

// Stops a feed at its next record, whose key is given if it's out of order. The feed's held records
// still go out.
pub fn Merge.stop(edit self, feed: Int, refused_key: SortKey?) {
  proved require 0 <= feed < @feeds.size and @feeds[feed].state is :open

  claim @sent == old @sent and @accepted == old @accepted and @blanks == old @blanks
  claim if (old self).is_between_keys() { @is_between_keys() }
  claim every i, before in old @feeds {
    @feeds[i] == if i == feed { Feed { ..before, state: :stopped, refused_key } } else { before }
  }

  edit source = @feeds[feed]
  if source.is_awaited() { @awaited_count -= 1 }
  source.state = :stopped
  source.refused_key = refused_key

  // Once it's mended, the feed may differ from the earlier of these two keys on.
  cutoff = min(source.last_key, refused_key else source.last_key)
  @checkpoint_cutoff = min(@checkpoint_cutoff else cutoff, cutoff)
}

// If `has_granted` is set, the entry's feed has been given a full allowance, and has to be told.
pub data Step { entry: Entry, has_granted: Bool }

// Returns the next record of the output, or none if the merge is waiting or finished.
pub fn Merge.next(edit self) -> Step? {
  // The merge only stands still if it's finished, or some feed that it needs may send.
  claim (result is none)
    == ((old self).is_finished() or (old @feeds).any(feed => feed.is_awaited()))
  claim if result is none { identical(self, old self) }
  claim if result is some(step) {
    @sent == old @sent + [step.entry] and @accepted == old @accepted and @blanks == old @blanks
  }

  claim every place: Checkpoint {
    if result is some(step) and (old self).is_divided_by(place) {
      step.entry.record.key > place.key
    }
  }

  claim if result is some(step) and (old @sent).last() is some(last) {
    (last.record.key < step.entry.record.key) == (old self).has_passed(last.record.key)
  }

  claim every i, before in old @feeds {
    @feeds[i].state == before.state
      and @feeds[i].last_key == before.last_key
      and @feeds[i].last_number == before.last_number
      and @feeds[i].record_count == before.record_count
      and @feeds[i].refused_key == before.refused_key
  }

  // Only the feed that has just run dry is given an allowance, and the caller is told of it.
  claim if result is some(step) {
    every i in 0..@feeds.size {
      if i == step.entry.feed and step.has_granted {
        @feeds[i].is_awaited()
          and @feeds[i].allowance == @full_allowance
          and (old @feeds)[i].allowance == 0
      } else {
        @feeds[i].allowance == (old @feeds)[i].allowance
      }
    }
  }

  if @awaited_count > 0 { return none }
  spec was_held = @held.items()
  entry = try @held.pop(comes_before)

  // None of the feed's other held records comes before this one, or has its number.
  prove every other in @held.items() {
    other.feed != entry.feed or other.number > entry.number
  } by {
    prove was_held.has(entry)
    prove every one in was_held { not comes_before(one, entry) }
    prove @accepted.count(one => one.feed == entry.feed and one.number == entry.number) <= 1
    counts_add_up(
      @sent,
      was_held,
      @accepted,
      one => one.feed == entry.feed and one.number == entry.number,
    )
    prove was_held.count(one => one.feed == entry.feed and one.number == entry.number) == 1
    prove @held.items().count(one => one.feed == entry.feed and one.number == entry.number) == 0
  }

  // An open feed has a record held, which this one doesn't come after.
  prove every i, feed in @feeds {
    if feed.state is :open { has_reached(feed, i, entry) }
  } by {
    prove feed.held_count > 0
    prove any other in was_held { other.feed == i }
    prove every other in was_held { may_precede(entry, other) }
  }

  @sent = proof_only(@sent + [entry])
  @merged_count += 1

  edit source = @feeds[entry.feed]
  source.used_count = entry.number
  source.held_count -= 1
  if source.is_awaited() { @awaited_count += 1 }
  Step { entry, has_granted: source.grant_if_needed(@full_allowance) }
}

// Whether there's more to go out, and all of it sorts after `key`, whatever the feeds send next.
pub spec fn Merge.has_passed(self, key: [u8]) -> Bool {
  @held.items().size > 0
    and (every entry in @held.items() { entry.record.key > key })
    and every feed in @feeds {
      if feed.state is :open { feed.held_count > 0 and feed.last_key > key }
    }
}

// Whether the merge has finished one key and reached another.
pub spec fn Merge.is_between_keys(self) -> Bool {
  @sent.last() is some(last) and @has_passed(last.record.key)
}

// Whether the accepted records that the checkpoint counts as used are just those that sort at or
// before its key. They have all gone out, and no open feed can add to them. Each feed's count ends
// at one of them, and `blank_count` makes up the rest.
pub spec fn Merge.is_divided_by(self, place: Checkpoint) -> Bool {
  place.used_counts.size == @feeds.size
    and (every entry in @accepted {
      (entry.record.key <= place.key) == (entry.number <= place.used_counts[entry.feed])
    })
    and place.used_counts.sum() - place.blank_count
      == skipped_total(@resumed_from) + @accepted.count(entry => entry.record.key <= place.key)
    and (every i, used in place.used_counts {
      used == skipped_count(@resumed_from, i)
        or any entry in @accepted { entry.feed == i and entry.number == used }
    })
    and every i, feed in @feeds {
      skipped_count(@resumed_from, i) <= place.used_counts[i] <= feed.used_count
        and if feed.state is :open { feed.last_key > place.key }
    }
}

pub spec fn Merge.has_accepted_after(self, feed: Int, key: [u8]) -> Bool {
  any entry in @accepted { entry.feed == feed and entry.record.key > key }
}

// Whether the next record is ready to go out, and sorts after `key`, which is that of the last one.
pub fn Merge.is_past(self, key: [u8]) -> Bool {
  proved require @sent.last() is some(last) and last.record.key == key
  claim result == @has_passed(key)

  // It can't sort earlier, and `!=` is quicker than `>` on long keys.
  @awaited_count == 0 and @held.peek() is some(next) and next.record.key != key
}

// Between two keys, what has gone out of each feed makes a true checkpoint.
pub proof fn is_divided_between_keys(merge: Merge, place: Checkpoint) {
  require merge.sent.last() is some(last) and last.record.key == place.key
  require merge.has_passed(place.key), place.used_counts.size == merge.feeds.size
  require every i, feed in merge.feeds { place.used_counts[i] == feed.used_count }
  require place.blank_count == place.used_counts.sum() - merge.merged_count
  claim merge.is_divided_by(place)

  prove every entry in merge.sent { entry.record.key <= place.key }
  prove merge.sent.count(entry => entry.record.key <= place.key) == merge.sent.size
  prove merge.held.items().count(entry => entry.record.key <= place.key) == 0

  counts_add_up(
    merge.sent,
    merge.held.items(),
    merge.accepted,
    entry => entry.record.key <= place.key,
  )
}

proof fn counts_add_up(sent: [Entry], held: [Entry], accepted: [Entry], test: fn(Entry) -> Bool) {
  require is_permutation(sent + held, accepted)
  claim accepted.count(test) == sent.count(test) + held.count(test)
}

// Whether mending a stopped feed could change what has gone out up to `key`. It could if the feed
// had no record that sorts after `key`, or stepped back to `key` or earlier.
pub fn Merge.rules_out_checkpoint(self, key: [u8]) -> Bool {
  claim result == any i, feed in @feeds {
    (feed.state is :stopped and not @has_accepted_after(i, key))
      or (feed.refused_key is some(refused) and refused <= key)
  }

  @checkpoint_cutoff is some(cutoff) and cutoff <= key
}

pub fn Merge.is_waiting(self) -> Bool {
  claim result == @feeds.any(feed => feed.is_awaited())

  @awaited_count > 0
}

pub fn Merge.is_finished(self) -> Bool {
  // It's finished just when no feed is open and every accepted record has gone out.
  claim result == (@feeds.all(feed => feed.state is not :open) and is_permutation(@sent, @accepted))

  @awaited_count == 0 and @held.is_empty()
}
