// Applies the policy for duplicates to the merged records, in which equal keys are side by side.
import ./combine { Combined }
import ./merge { Entry, may_precede }
import ./plan { Plan, Policy }
import ./record { Record }
import ./wire { MergeError }

// Whether `a` is the same record as `b`, or an older one of the same key.
pub spec fn is_no_newer(a: Entry, b: Entry) -> Bool {
  a.record.key == b.record.key
    and a.record.version <= b.record.version
    and if a.record.version == b.record.version { may_precede(a, b) }
}

// Whether `a` is `b`, apart from any combining of its text.
pub spec fn has_same_origin(a: Entry, b: Entry) -> Bool {
  a.feed == b.feed
    and a.number == b.number
    and a.record.key == b.record.key
    and a.record.version == b.record.version
}

// The records so far that have the latest key. They're only combined once there are two, so a
// record that has no duplicate goes out as it was written.
type Group { newest: Entry, combined: Combined? = none }

// Entries come in the merged order, so between equal versions the later one is newer.
fn Group.add(edit self, take entry: Entry, policy: Policy, agreed: Plan) {
  if policy is :combine { @combine_with(entry, agreed) }

  (feed, number) = (entry.feed, entry.number)
  if entry.record.version >= @newest.record.version { @newest = entry }
  if @combined is some(combined) and combined.size > agreed.max_record_bytes {
    fail MergeError {
      reason: :combined_too_large,
      message: "record {number} of feed {feed} takes its combined record over {agreed.max_record_bytes} bytes",
    }
  }
}

fn Group.combine_with(edit self, entry: Entry, agreed: Plan) {
  if edit @combined is some(combined) { return combined.add(entry.record, agreed) }

  var combined = Combined()
  combined.add(@newest.record, agreed)
  combined.add(entry.record, agreed)
  @combined = combined
}

pub type Resolver {
  pub readonly policy: Policy,
  group: Group? = none,
  pub readonly taken: ProofOnly<List<Entry>> = proof_only([]),  // all that have been added
  pub readonly given: ProofOnly<List<Entry>> = proof_only([]),  // all that have been returned
}
  claim if @policy is :keep { @given == @taken and @group is none }

  // Otherwise the output has each key once, in order.
  claim if @policy is not :keep {
    every i in 1..@given.size { @given[i - 1].record.key < @given[i].record.key }
  }
  claim if @group is some(group) {
    every entry in @given { entry.record.key < group.newest.record.key }
  }

  // No key is lost, and the record that stands for it is its newest.
  claim if @policy is not :keep {
    every entry in @taken {
      (@group is some(group) and is_no_newer(entry, group.newest))
        or any chosen in @given { is_no_newer(entry, chosen) }
    }
  }

  // None is made up, and only `combine` changes one.
  claim every entry in @given {
    if @policy is :combine {
      any source in @taken { has_same_origin(entry, source) }
    } else {
      @taken.has(entry)
    }
  }

  // What's held is the latest key, and all of that key's records are being combined, in order.
  claim if @group is some(group) {
    @taken.has(group.newest)
      and @taken.last() is some(last)
      and last.record.key == group.newest.record.key
  }
  claim if @group is some(group) {
    if @policy is :combine {
      records_with(@taken, group.newest.record.key)
        == if group.combined is some(combined) { combined.records } else { [group.newest.record] }
    } else {
      group.combined is none
    }
  }
  claim if @group?.combined is some(combined) { combined.records.size > 1 }
  claim if @taken.last() is some(last) {
    every entry in @taken { may_precede(entry, last) }
  }

spec fn records_with(entries: [Entry], key: [u8]) -> [Record] {
  entries.filter(entry => entry.record.key == key).map(entry => entry.record)
}

pub fn Resolver.new(policy: Policy) -> Resolver {
  claim result.policy == policy
    and result.taken == []
    and result.given == []
    and not result.is_holding()

  Resolver { policy }
}

// Whether some record that it has taken is yet to be accounted for.
pub spec fn Resolver.is_holding(self) -> Bool { @group is not none }

pub spec fn Resolver.is_holding_key(self, key: [u8]) -> Bool {
  @is_holding() and @taken.last() is some(last) and last.record.key == key
}

// Whether it's combining a record that has grown larger than this.
pub spec fn Resolver.is_over(self, max_bytes: Int) -> Bool {
  @group?.combined is some(combined) and combined.size > max_bytes
}

// The key of the record that it's holding back.
pub fn Resolver.held_key(self) -> [u8]? {
  claim if result is some(key) { @is_holding_key(key) } else { not @is_holding() }

  if @group is some(group) { group.newest.record.key[..] } else { none }
}

// Takes the next merged record. Under `keep`, it's returned to be sent. Otherwise it's held back
// until `finish_group`, which has to be called before a record with another key is added.
pub fn Resolver.add(edit self, take entry: Entry, agreed: Plan) -> Entry? {
  proved require if @taken.last() is some(last) {
    may_precede(last, entry)
      and (@policy is :keep or @is_holding() == (last.record.key == entry.record.key))
  }

  claim @policy == old @policy and @taken == old @taken + [entry]
  claim if succeeds { @given == old @given + listed(result) }
  claim if @policy is :keep { succeeds and result == entry }
  claim if succeeds and @policy is not :keep { result is none and @is_holding() }

  // One record is held for the latest key. A duplicate replaces it unless the duplicate is older.
  claim if @policy is :newest {
    succeeds
      and @group is some(group)
      and group.newest == match (old @group)?.newest {
        some(held) if entry.record.version < held.record.version => held
        else => entry
      }
  }

  claim fails == @is_over(agreed.max_record_bytes)

  if @policy is :keep {
    @taken = proof_only(@taken + [entry])
    @given = @taken
    return entry
  }

  if edit @group is some(group) {
    @taken = proof_only(@taken + [entry])
    group.add(entry, @policy, agreed)
    return none
  }

  proof filter_none(@taken, earlier => earlier.record.key == entry.record.key)
  @taken = proof_only(@taken + [entry])
  @group = Group { newest: entry }
  none
}

// Returns the record that stands for the latest key, once all of its duplicates have been added.
pub fn Resolver.finish_group(edit self) -> Entry? {
  claim @policy == old @policy and @taken == old @taken and not @is_holding()
  claim @given == old @given + listed(result)
  claim (result is not none) == (old self).is_holding()
  claim if result is some(resolved) { (old self).is_holding_key(resolved.record.key) }
  claim if (old @group)?.combined is none { result == (old @group)?.newest }
  claim if @policy is :combine and result is some(resolved) { (old self).is_combined_as(resolved) }

  var group = try @group.take()
  if group.combined is some(combined) { group.newest.record.text = combined.text() }
  @given = proof_only(@given + [group.newest])
  take group.newest
}

// Whether `entry` is the only record of its key, or has the text of all of them combined.
spec fn Resolver.is_combined_as(self, entry: Entry) -> Bool {
  records = records_with(@taken, entry.record.key)
  if @group?.combined is some(combined) {
    records.size > 1 and combined.records == records and entry.record.text == combined.text()
  } else {
    records == [entry.record]
  }
}

pub spec fn listed(entry: Entry?) -> [Entry] {
  if entry is some(one) { [one] } else { [] }
}
