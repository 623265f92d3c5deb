// Watches for declared fields that no record has, since such a field is probably misnamed.
//
// A record's fields are found when it arrives, while it's parsed anyway. They only count as seen
// once it's merged, so that a checkpoint knows of just the records that it covers.
import bitset { BitSet }
import json
import ./plan { Plan }

// A field's place in `Plan.declared_fields`.
pub type FieldNumber = Int

// Some of those fields, as the words of a BitSet.
pub type FieldBits = List<u64>

// Only a forged token could have a bit for a field that isn't declared.
pub fn are_declared(fields: FieldBits, agreed: Plan) -> Bool {
  BitSet.of_words(fields).first_from(agreed.declared_fields().size) is none
}

pub type Watch { pub readonly fields: Set<Text>, pub readonly unseen: BitSet }

// A new merge has seen nothing, and a resumed one has seen what its checkpoint had.
pub spec fn began_unseen(field: FieldNumber, resumed: FieldBits?) -> Bool {
  if resumed is some(bits) { BitSet.of_words(bits).has(field) }
}

// A resumed merge passes what its checkpoint hadn't seen.
pub fn Watch.new(agreed: Plan, resumed: FieldBits? = none) -> Watch {
  claim every name: Text { result.fields.has(name) == agreed.declares(name) }
  claim every field in 0..result.fields.size {
    result.unseen.has(field) == began_unseen(field, resumed)
  }

  fields = Set.of(agreed.declared_fields())
  unseen = if resumed is some(bits) {
    BitSet.of_words(bits)
  } else {
    BitSet().complement(fields.size)
  }

  Watch { fields, unseen }
}

pub spec fn has_member(record: json.Node, name: Str) -> Bool {
  record.as_object() is some(members) and any member in members.list() { member.name == name }
}

// Which of the unseen fields a record has. There may be thousands, so it goes by the record's own.
pub fn Watch.find_in(self, record: json.Node) -> List<FieldNumber> {
  proved require record.is_parsed()
  claim every field in 0..@fields.size {
    result.has(field) == (@unseen.has(field) and has_member(record, @fields.key_at(field)))
  }

  if @unseen.is_empty() { return [] }

  members = record.as_object() else panic("the record was found to be an object")
  members.map(member => @fields.position(member.name)).filter_map(found => {
    if found is some(field) and @unseen.has(field) { field } else { none }
  })
}

pub fn Watch.mark_seen(edit self, fields: [FieldNumber]) {
  claim identical(@fields, old @fields)
  claim every field: Int {
    @unseen.has(field) == ((old @unseen).has(field) and not fields.has(field))
  }

  for field in fields { @unseen.remove(field) }
}

pub fn Watch.unseen_bits(self) -> FieldBits {
  claim every field: Int { BitSet.of_words(result).has(field) == @unseen.has(field) }

  copy @unseen.key()
}

pub fn Watch.unseen_names(self) -> List<Text> {
  claim every name: Text {
    result.has(name) == (@fields.position(name) is some(field) and @unseen.has(field))
  }

  @unseen.list().map(field => @fields.key_at(field))
}
