// Applies the policy for duplicates to the merged records, in which equal keys are side by side.
import ./combine { Combined }
import ./merge { Entry }
import ./plan { Plan }
import ./wire { MergeError }

// The records so far that have the latest key. They're only combined once there are two, so a
// record that has no duplicate goes out as it was written.
type Group { newest: Entry, combined: Combined? = none }

// Entries come in the merged order, so between equal versions the later one is newer.
fn Group.add(edit self, take entry: Entry, agreed: Plan) {
  if agreed.duplicates is :combine {
    @combine_with(entry, agreed) catch _ {
      fail MergeError {
        reason: :combined_too_large,
        message: "record {entry.number} of feed {entry.feed} takes its combined record over {agreed.max_record_bytes} bytes",
      }
    }
  }

  if entry.record.version >= @newest.record.version { @newest = entry }
}

fn Group.combine_with(edit self, entry: Entry, agreed: Plan) {
  if edit @combined is some(combined) { return combined.add(entry.record, agreed) }

  var combined = Combined()
  combined.add(@newest.record, agreed)
  combined.add(entry.record, agreed)
  @combined = combined
}

pub type Resolver { group: Group? = none }

pub fn Resolver.new() -> Resolver { Resolver {} }

// Takes the next merged record, and returns any that can now be sent.
pub fn Resolver.add(edit self, take entry: Entry, agreed: Plan) -> Entry? {
  claim if agreed.duplicates is :keep { succeeds and result == entry }

  // One record is held for the latest key. A duplicate replaces it unless the duplicate is older,
  // and it's sent, unchanged, just when another key arrives.
  claim if agreed.duplicates is :newest and (old @group)?.combined is none {
    succeeds and @group is some(group) and group.combined is none and match (old @group)?.newest {
      some(held) if held.record.key == entry.record.key => {
        result is none
          and group.newest == if entry.record.version < held.record.version { held } else { entry }
      }
      held => result == held and group.newest == entry
    }
  }

  if agreed.duplicates is :keep { return entry }
  if edit @group is some(group) and group.newest.record.key == entry.record.key {
    group.add(entry, agreed)
    return none
  }

  resolved = @finish_group()
  @group = Group { newest: entry }
  resolved
}

// Returns the record that stands for the latest key. Call it once more after the last record.
pub fn Resolver.finish_group(edit self) -> Entry? {
  claim @group is none
  claim if (old @group)?.combined is none { result == (old @group)?.newest }

  var group = try @group.take()
  if group.combined is some(combined) { group.newest.record.text = combined.text() }
  take group.newest
}
