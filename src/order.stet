// The declared order of records, as README.md gives it. Only claims use this, and it says nothing
// of how keys are turned into bytes.
import json
import ./exact
import ./plan { KeyPart }

// What a field holds. An absent field and a null are both `missing`.
pub spec type Value = missing | number(exact.Value) | text([u8]) | other

pub spec fn value_of(field: json.Node) -> Value {
  match field.value() {
    :missing | :null => :missing
    :number(written) => :number(exact.of(written))
    :text(text) => :text(text.bytes)
    else => :other
  }
}

// The ascending order. It's also that of versions, where a missing one is the oldest, and that of
// `min` and `max`, where numbers come before text.
pub spec fn is_less(a: Value, b: Value) -> Bool {
  match (a, b) {
    (:number(x), :number(y)) => exact.is_less(x, y)
    (:text(x), :text(y)) => x < y
    (:missing, :number(_) | :text(_)) | (:number(_), :text(_)) => true
    else => false
  }
}

pub spec fn is_equal(a: Value, b: Value) -> Bool {
  match (a, b) {
    (:number(x), :number(y)) => exact.is_equal(x, y)
    (:text(x), :text(y)) => x == y
    (:missing, :missing) => true
    else => false
  }
}

// The order of one part of the key. Its direction doesn't move a missing value.
pub spec fn part_is_before(a: Value, b: Value, part: KeyPart) -> Bool {
  match (a, b) {
    (:missing, :missing) => false
    (:missing, _) => part.missing is :first
    (_, :missing) => part.missing is :last
    else => if part.direction is :ascending { is_less(a, b) } else { is_less(b, a) }
  }
}

pub spec fn are_duplicates(a: json.Node, b: json.Node, parts: [KeyPart]) -> Bool {
  every part in parts {
    is_equal(value_of(a.at(part.field)), value_of(b.at(part.field)))
  }
}

// The first part in which two records differ decides their order.
pub spec fn is_before(a: json.Node, b: json.Node, parts: [KeyPart]) -> Bool {
  part = parts.first() else return false
  (x, y) = (value_of(a.at(part.field)), value_of(b.at(part.field)))
  if is_equal(x, y) { is_before(a, b, parts[1..]) } else { part_is_before(x, y, part) }
}
