// The plan of a merge, which the caller declares in its first line.
import json { Json }
import sha256

pub const max_feeds = 4096
pub const max_allowance = 1024
pub const max_record_limit = 1 << 20

// The most that one merge's feeds may be allowed to send ahead, all together.
pub const max_window_records = 1 << 16
pub const max_window_bytes = 32 << 20

pub type FeedCount = Int where 1 <= it <= max_feeds
pub type Allowance = Int where 1 <= it <= max_allowance
pub type RecordLimit = Int where 2 <= it <= max_record_limit
pub type CheckpointInterval = Int where 1 <= it <= 1_000_000_000

pub type Ordering = number | text
pub type Direction = ascending | descending

// Where records that lack a value go. The direction doesn't change it.
pub type MissingPlace = first | last

pub data KeyPart {
  field: Text,
  ordering: Ordering,
  direction: Direction = :ascending,
  missing: MissingPlace = :last,
}

pub type KeyParts = List<KeyPart> where 1 <= it.size <= 32, "must have 1 to 32 parts"

// What becomes of records with equal keys.
pub type Policy = keep | newest | combine

// How one field of duplicates is combined.
pub type Rule = newest | oldest | min | max | sum

// The field whose greatest value marks the newest record.
pub data Version { field: Text, ordering: Ordering }

pub data Plan is Json {
  feeds: FeedCount,
  key: KeyParts,
  duplicates: Policy = :keep,
  version: Version? = none,
  rules: Map<Text, Rule> = Map(),
  allowance: Allowance = 64,
  max_record_bytes: RecordLimit = 64 << 10,
  checkpoint_every: CheckpointInterval? = none,
  resume: Text? = none,  // a checkpoint's token
}

pub fn Plan.rule_for(self, field: Str) -> Rule { @rules.get(field) else :newest }

// Whether some record has to have this field.
pub spec fn Plan.declares(self, field: Str) -> Bool {
  (any part in @key { part.field == field })
    or (@version is some(version) and version.field == field)
    or (@rules.get(field) is some(rule) and rule is not :newest)
}

// Those fields, each once, in code point order. Tokens refer to a field by its place here.
pub fn Plan.declared_fields(self) -> List<Text> {
  claim every field: Text { result.has(field) == @declares(field) }
  claim every i in 1..result.size { result[i - 1] < result[i] }

  var fields = @key.map(part => part.field) + @ruled_fields()
  if @version is some(version) { fields.push(version.field) }
  fields.sort()
  fields.dedup()
  fields
}

// A rule of `newest` means the same as none.
fn Plan.ruled_fields(self) -> List<Text> {
  @rules.keys().filter(field => @rule_for(field) is not :newest)
}

// All that decides a merge's result, in a form that doesn't depend on how it was spelled.
data Terms is Json {
  feeds: FeedCount,
  key: KeyParts,
  duplicates: Policy,
  version: Version?,
  rules: List<(Text, Rule)>,
}

pub type Fingerprint = [u8; 32]

// Callers keep this in their tokens, so a change to how it's made would have those refused.
pub fn Plan.fingerprint(self) -> Fingerprint {
  rules = @ruled_fields().sorted().map(field => (field, @rule_for(field)))
  terms = Terms { feeds: @feeds, key: @key, duplicates: @duplicates, version: @version, rules }
  sha256.sha256(json.encode(terms))
}

pub data BadPlan { message: Text }

// Reads a declaration. The allowance is lowered if that many of the largest records wouldn't fit.
pub fn parse(declaration: [u8]) -> Plan {
  claim if succeeds { result.feeds * result.allowance <= max_window_records }
  claim if succeeds {
    result.feeds * result.allowance * result.max_record_bytes <= max_window_bytes
  }

  // Combining takes a field of the key from one of the duplicates, so it can't change their key.
  claim if succeeds {
    every part in result.key { result.rule_for(part.field) is :newest }
  }

  plan = json.decode_strict<Plan>(declaration) catch e {
    fail BadPlan { message: e.public_message() }
  }

  if Set.of(plan.key.map(part => part.field)).size < plan.key.size {
    fail BadPlan { message: "the key names a field twice" }
  }

  if plan.duplicates is :keep and plan.version is not none {
    fail BadPlan { message: "a version has no use when duplicates are kept" }
  }

  if plan.duplicates is not :combine and not plan.rules.is_empty() {
    fail BadPlan { message: "rules have no use unless duplicates are combined" }
  }

  // A rule could change the key, and so put the output out of order.
  if plan.key.any(part => plan.rules.has(part.field)) {
    fail BadPlan { message: "a field of the key can't have a rule" }
  }

  room = min(max_window_bytes / plan.max_record_bytes, max_window_records) / plan.feeds
  allowance = Allowance.of(min(plan.allowance, room))
    else fail BadPlan { message: "feeds times max_record_bytes can't be over {max_window_bytes}" }

  Plan { ..plan, allowance }
}
