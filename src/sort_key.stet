// Turns a record's key into bytes that compare, with a plain `<`, in the declared order. So the
// declaration is consulted once for each record, and never while merging.
//
// No value's bytes are a prefix of another's. That's why parts can simply be joined, and why
// inverting a value's bytes reverses its order.
import json
import ./number { Number }
import ./plan { KeyPart, Ordering, Version }

pub type SortKey = List<u8>

// Each field of a combined record keeps a version, so they have to be small.
const max_version_bytes = 256

// A field's value can't be used as declared.
pub data BadValue { message: Text }

// The first byte of a value. These stay between the marks of a missing value when they're inverted.
const negative_mark: u8 = 1
const zero_mark: u8 = 2
const positive_mark: u8 = 3
const text_mark: u8 = 4

const missing_first_mark: u8 = 0
const missing_last_mark: u8 = 255

pub fn of(record: json.Node, parts: [KeyPart]) -> SortKey {
  var key = List<u8>()
  for part in parts {
    value = record.at(part.field)
    if not value.has_value() {
      key.push(if part.missing is :first { missing_first_mark } else { missing_last_mark })
      continue
    }

    start = key.size
    add_value(edit key, part.field, value, part.ordering)
    if part.direction is :descending { invert(edit key[start..]) }
  }

  key
}

// A record that has no version gets the empty key, so it's older than any that has one.
pub fn version_of(record: json.Node, declared: Version?) -> SortKey {
  var key = List<u8>()
  if declared is some(version) and record.at(version.field).has_value() {
    add_value(edit key, version.field, record.at(version.field), version.ordering)
    if key.size > max_version_bytes { fail BadValue { message: "{version.field} is too long" } }
  }

  key
}

// The key of a value whose ordering wasn't declared. Null comes first, then numbers, then text.
pub fn of_value(field: Str, value: json.Node) -> SortKey {
  var key = List<u8>()
  match value.value() {
    :missing | :null => {}
    :number(_) => add_value(edit key, field, value, :number)
    :text(_) => add_value(edit key, field, value, :text)
    else => fail BadValue { message: "{field} has to be a number or text" }
  }

  key
}

fn add_value(edit key: SortKey, field: Str, value: json.Node, ordering: Ordering) {
  match (ordering, value.value()) {
    (:text, :text(text)) => add_text(edit key, text)
    (:number, :number(written)) => {
      parsed = number.parse(written)
        else fail BadValue { message: "the exponent of {field} is too large" }

      add_number(edit key, parsed)
    }
    (:text, _) => fail BadValue { message: "{field} has to be text" }
    (:number, _) => fail BadValue { message: "{field} has to be a number" }
  }
}

// UTF-8 never has the byte 255, so adding one to each byte frees 0 to mark the end.
fn add_text(edit key: SortKey, text: Str) {
  key.push(text_mark)
  for byte in text.bytes { key.push(byte + 1) }
  key.push(0)
}

fn add_number(edit key: SortKey, value: Number) {
  if value.digits.is_empty() { return key.push(zero_mark) }
  key.push(if value.is_negative { negative_mark } else { positive_mark })

  start = key.size
  key.put_be32(u32(value.point + (1 << 31)))
  key.extend(value.digits)
  key.push(0)
  if value.is_negative { invert(edit key[start..]) }
}

fn invert(edit bytes: [u8]) {
  for edit byte in bytes { byte = ~byte }
}
