// Applies the policy for duplicates to the merged records, in which equal keys are side by side.
import ./merge { Entry }
import ./plan { Plan }

// The records so far that have the latest key.
type Group { newest: Entry }

// Entries come in the merged order, so between equal versions the later one is newer.
fn Group.add(edit self, take entry: Entry) {
  if entry.record.version >= @newest.record.version { @newest = entry }
}

pub type Resolver { group: Group? = none }

pub fn Resolver.new() -> Resolver { Resolver {} }

// Takes the next merged record, and returns any that can now be sent.
pub fn Resolver.add(edit self, take entry: Entry, agreed: Plan) -> Entry? {
  if agreed.duplicates is :keep { return entry }
  if edit @group is some(group) and group.newest.record.key == entry.record.key {
    group.add(entry)
    return none
  }

  resolved = @finish_group()
  @group = Group { newest: entry }
  resolved
}

// Returns the record that stands for the latest key. Call it once more after the last record.
pub fn Resolver.finish_group(edit self) -> Entry? {
  group = try @group.take()
  take group.newest
}
