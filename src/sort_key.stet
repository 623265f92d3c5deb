// Turns a record's key into bytes that compare, with a plain `<`, in the declared order. So the
// declaration is consulted once for each record, and never while merging.
//
// No value's bytes are a prefix of another's. That's why parts can simply be joined, and why
// inverting a value's bytes reverses its order.
import json
import ./exact
import ./number { Number }
import ./order
import ./plan { KeyPart, Ordering, Version }

part proofs/sort_key

pub type SortKey = List<u8>

// Each field of a combined record keeps a version, so they have to be small.
const max_version_bytes = 256

// A field's value can't be used as declared.
pub data BadValue { message: Text }

// The first byte of a value. These stay between the marks of a missing value when they're inverted.
const negative_mark: u8 = 1
const zero_mark: u8 = 2
const positive_mark: u8 = 3
const text_mark: u8 = 4

const missing_first_mark: u8 = 0
const missing_last_mark: u8 = 255

// Keys compare just as their records do in the declared order, and are equal just for duplicates.
pub proof fn keys_compare_as_declared(
  a: json.Node,
  b: json.Node,
  parts: [KeyPart],
  a_key: [u8],
  b_key: [u8],
) {
  require is_key_of(a_key, a, parts), is_key_of(b_key, b, parts)
  claim (a_key < b_key) == order.is_before(a, b, parts)
  claim (a_key == b_key) == order.are_duplicates(a, b, parts)

  key_bytes_rise(a, b, parts)
  below_is_less(a_key, b_key)
  below_is_less(b_key, a_key)
}

pub spec fn is_key_of(key: [u8], record: json.Node, parts: [KeyPart]) -> Bool {
  key == key_bytes(record, parts) and every part in parts { is_sortable(record.at(part.field)) }
}

// The same goes for two versions, or two values of a field whose rule is `min` or `max`.
pub proof fn ranks_compare_by_value(a: json.Node, b: json.Node, a_rank: [u8], b_rank: [u8]) {
  require is_rank_of(a_rank, a), is_rank_of(b_rank, b)
  claim (a_rank < b_rank) == order.is_less(order.value_of(a), order.value_of(b))
  claim (a_rank == b_rank) == order.is_equal(order.value_of(a), order.value_of(b))

  if is_encodable(a) and is_encodable(b) {
    value_bytes_rise(a, b)
    value_bytes_rise(b, a)
    below_is_less(a_rank, b_rank)
    below_is_less(b_rank, a_rank)
  }
}

pub spec fn is_rank_of(rank: [u8], value: json.Node) -> Bool {
  rank == value_bytes(value) and is_sortable(value)
}

spec fn suits(value: json.Node, ordering: Ordering) -> Bool {
  match value.value() {
    :missing | :null => true
    :number(written) => ordering is :number and number.is_in_range(written)
    :text(_) => ordering is :text
    else => false
  }
}

pub fn of(record: json.Node, parts: [KeyPart]) -> SortKey {
  claim if succeeds { is_key_of(result, record, parts) }
  claim succeeds == every part in parts { suits(record.at(part.field), part.ordering) }

  var key = List<u8>()
  for done, part in parts {
    // The key so far is that of the parts so far, and each of them suited its ordering.
    invariant is_key_of(key, record, parts[..done])
    invariant every i in 0..done { suits(record.at(parts[i].field), parts[i].ordering) }

    value = record.at(part.field)
    if value.value() is :missing | :null {
      key.push(if part.missing is :first { missing_first_mark } else { missing_last_mark })
      continue
    }

    start = key.size
    add_value(edit key, part.field, value, part.ordering)
    if part.direction is :descending { invert(edit key[start..]) }
  }

  key
}

// A record that has no version gets the empty key, so it's older than any that has one.
pub fn version_of(record: json.Node, declared: Version?) -> SortKey {
  claim if succeeds {
    if declared is some(version) {
      is_rank_of(result, record.at(version.field))
    } else {
      result == []
    }
  }

  var key = List<u8>()
  if declared is some(version) and record.at(version.field).value() is not :missing | :null {
    add_value(edit key, version.field, record.at(version.field), version.ordering)
    if key.size > max_version_bytes { fail BadValue { message: "{version.field} is too long" } }
  }

  key
}

// The key of a value whose ordering wasn't declared. Null comes first, then numbers, then text.
pub fn of_value(field: Str, value: json.Node) -> SortKey {
  claim if succeeds { is_rank_of(result, value) }

  var key = List<u8>()
  match value.value() {
    :missing | :null => {}
    :number(_) => add_value(edit key, field, value, :number)
    :text(_) => add_value(edit key, field, value, :text)
    else => fail BadValue { message: "{field} has to be a number or text" }
  }

  key
}

fn add_value(edit key: SortKey, field: Str, value: json.Node, ordering: Ordering) {
  claim if succeeds { is_encodable(value) and key == old key + value_bytes(value) }
  claim if value.value() is not :missing | :null { succeeds == suits(value, ordering) }

  match (ordering, value.value()) {
    (:text, :text(text)) => add_text(edit key, text)
    (:number, :number(written)) => {
      parsed = number.parse(written)
        else fail BadValue { message: "the exponent of {field} is too large" }

      add_number(edit key, parsed)
    }
    (:text, _) => fail BadValue { message: "{field} has to be text" }
    (:number, _) => fail BadValue { message: "{field} has to be a number" }
  }
}

// UTF-8 never has the byte 255, so adding one to each byte frees 0 to mark the end.
fn add_text(edit key: SortKey, text: Str) {
  claim key == old key + [text_mark] + text_bytes(text)

  key.push(text_mark)
  for byte in text.bytes { key.push(byte + 1) }
  key.push(0)
}

fn add_number(edit key: SortKey, value: Number) {
  claim has_small_point(value) and key == old key + number_bytes(value)

  if value.digits.is_empty() { return key.push(zero_mark) }
  key.push(if value.is_negative { negative_mark } else { positive_mark })

  start = key.size
  key.put_be32(u32(value.point + (1 << 31)))
  key.extend(value.digits)
  key.push(0)
  if value.is_negative { invert(edit key[start..]) }
}

fn invert(edit bytes: [u8]) {
  claim bytes == inverted(old bytes)

  for edit byte in bytes { byte = ~byte }
}
