// What a key's bytes are, and why they compare in the declared order.
part of sort_key

spec fn inverted(bytes: [u8]) -> [u8] { bytes.map(byte => ~byte) }

spec fn text_bytes(text: [u8]) -> [u8] { text.map(byte => byte +% 1) + [0] }

spec fn magnitude_bytes(n: Number) -> [u8] {
  big_endian_bytes(max(n.point + (1 << 31), 0), 4) + (n.digits.bytes + [0])
}

spec fn number_bytes(n: Number) -> [u8] {
  if n.digits.is_empty() { return [zero_mark] }
  if n.is_negative {
    [negative_mark] + inverted(magnitude_bytes(n))
  } else {
    [positive_mark] + magnitude_bytes(n)
  }
}

// A missing value has no bytes of its own.
spec fn value_bytes(value: json.Node) -> [u8] {
  match value.value() {
    :number(written) => if number.parse(written) is some(n) { number_bytes(n) } else { [] }
    :text(text) => [text_mark] + text_bytes(text)
    else => []
  }
}

spec fn part_bytes(value: json.Node, part: KeyPart) -> [u8] {
  if value.value() is :missing | :null {
    return [if part.missing is :first { missing_first_mark } else { missing_last_mark }]
  }

  if part.direction is :descending { inverted(value_bytes(value)) } else { value_bytes(value) }
}

spec fn key_bytes(record: json.Node, parts: [KeyPart]) -> [u8] {
  parts.flat_map(part => part_bytes(record.at(part.field), part))
}

// Whether `a` has the lower byte where the two first differ. Unlike `<`, that doesn't hold of a
// prefix, so it survives adding to both, and is reversed by inverting both.
spec fn is_below(a: [u8], b: [u8]) -> Bool {
  a.size > 0 and b.size > 0 and (a[0] < b[0] or (a[0] == b[0] and is_below(a[1..], b[1..])))
}

proof fn below_is_less(a: [u8], b: [u8]) {
  claim if is_below(a, b) { a < b }
  claim if a.size == b.size and a < b { is_below(a, b) }

  if a.size > 0 and b.size > 0 and a[0] == b[0] { below_is_less(a[1..], b[1..]) }
}

proof fn below_with_rest(a: [u8], b: [u8], a_rest: [u8], b_rest: [u8]) {
  require is_below(a, b)
  claim is_below(a + a_rest, b + b_rest)

  if a[0] == b[0] { below_with_rest(a[1..], b[1..], a_rest, b_rest) }
}

proof fn below_after(start: [u8], a: [u8], b: [u8]) {
  require is_below(a, b)
  claim is_below(start + a, start + b)

  if start.size > 0 { below_after(start[1..], a, b) }
}

proof fn inverting_reverses(a: [u8], b: [u8]) {
  require is_below(a, b)
  claim is_below(inverted(b), inverted(a))

  if a[0] == b[0] { inverting_reverses(a[1..], b[1..]) }
}

proof fn end_mark_keeps_order(a: [u8], b: [u8]) {
  require a < b, every byte in b { byte > 0 }
  claim is_below(a + [0], b + [0])

  if a.size > 0 and a[0] == b[0] { end_mark_keeps_order(a[1..], b[1..]) }
}

proof fn text_bytes_rise(a: [u8], b: [u8]) {
  require a < b, every byte in b { byte < 255 }
  claim is_below(text_bytes(a), text_bytes(b))

  if a.size > 0 and a[0] == b[0] { text_bytes_rise(a[1..], b[1..]) }
}

proof fn text_lacks_255(text: [u8]) {
  require is_utf8(text)
  claim every i in 0..text.size { text[i] < 255 }
}

spec fn has_small_point(n: Number) -> Bool { -(1 << 31) <= n.point < 1 << 31 }

proof fn magnitude_bytes_rise(a: Number, b: Number) {
  require has_small_point(a), has_small_point(b), number.looks_smaller(a, b)
  claim is_below(magnitude_bytes(a), magnitude_bytes(b))

  a_point = big_endian_bytes(a.point + (1 << 31), 4)
  b_point = big_endian_bytes(b.point + (1 << 31), 4)
  if a.point < b.point {
    big_endian_order(a_point, b_point)
    below_is_less(a_point, b_point)
    below_with_rest(a_point, b_point, a.digits.bytes + [0], b.digits.bytes + [0])
  } else {
    end_mark_keeps_order(a.digits, b.digits)
  }
}

proof fn number_bytes_rise(a: Number, b: Number) {
  require has_small_point(a), has_small_point(b), exact.is_less(a.value(), b.value())
  claim is_below(number_bytes(a), number_bytes(b))

  number.forms_compare_by_value(a, b)
  if a.sign() == 1 and b.sign() == 1 {
    magnitude_bytes_rise(a, b)
  } else if a.sign() == -1 and b.sign() == -1 {
    // Of two negative numbers, the lesser has the greater magnitude.
    magnitude_bytes_rise(b, a)
    inverting_reverses(magnitude_bytes(b), magnitude_bytes(a))
  }
}

// Whether a value has bytes: it's text, or a number whose exponent isn't too large.
spec fn is_encodable(value: json.Node) -> Bool {
  match value.value() {
    :number(written) => number.parse(written) is some(n) and has_small_point(n)
    :text(_) => true
    else => false
  }
}

spec fn is_sortable(value: json.Node) -> Bool {
  value.value() is :missing | :null or is_encodable(value)
}

proof fn value_bytes_rise(a: json.Node, b: json.Node) {
  require is_encodable(a), is_encodable(b)
  claim if order.is_less(order.value_of(a), order.value_of(b)) {
    is_below(value_bytes(a), value_bytes(b))
  }

  claim if order.is_equal(order.value_of(a), order.value_of(b)) { value_bytes(a) == value_bytes(b) }

  if a.value() is :text(x) and b.value() is :text(y) and x < y {
    text_lacks_255(y)
    text_bytes_rise(x, y)
  }

  if a.value() is :number(x)
      and b.value() is :number(y)
      and number.parse(x) is some(m)
      and number.parse(y) is some(n) {
    exact.equals_compare_alike(m.value(), exact.of(x), n.value(), exact.of(y))
    number.forms_compare_by_value(m, n)
    if exact.is_less(m.value(), n.value()) { number_bytes_rise(m, n) }
  }
}

proof fn part_bytes_rise(a: json.Node, b: json.Node, part: KeyPart) {
  require is_sortable(a), is_sortable(b)
  claim if order.is_equal(order.value_of(a), order.value_of(b)) {
    part_bytes(a, part) == part_bytes(b, part)
  } else if order.part_is_before(order.value_of(a), order.value_of(b), part) {
    is_below(part_bytes(a, part), part_bytes(b, part))
  } else {
    is_below(part_bytes(b, part), part_bytes(a, part))
  }

  if is_encodable(a) and is_encodable(b) {
    value_bytes_rise(a, b)
    value_bytes_rise(b, a)
    if is_below(value_bytes(a), value_bytes(b)) {
      inverting_reverses(value_bytes(a), value_bytes(b))
    }
  }
}

proof fn key_bytes_rise(a: json.Node, b: json.Node, parts: [KeyPart]) {
  require every part in parts {
    is_sortable(a.at(part.field)) and is_sortable(b.at(part.field))
  }

  claim if order.are_duplicates(a, b, parts) {
    key_bytes(a, parts) == key_bytes(b, parts) and not order.is_before(a, b, parts)
  } else if order.is_before(a, b, parts) {
    is_below(key_bytes(a, parts), key_bytes(b, parts))
  } else {
    is_below(key_bytes(b, parts), key_bytes(a, parts))
  }

  if parts.first() is some(part) {
    (x, y) = (part_bytes(a.at(part.field), part), part_bytes(b.at(part.field), part))
    (x_rest, y_rest) = (key_bytes(a, parts[1..]), key_bytes(b, parts[1..]))
    prove parts == [part] + parts[1..]
    prove key_bytes(a, parts) == x + x_rest and key_bytes(b, parts) == y + y_rest
    part_bytes_rise(a.at(part.field), b.at(part.field), part)
    key_bytes_rise(a, b, parts[1..])
    if is_below(x, y) { below_with_rest(x, y, x_rest, y_rest) }
    if is_below(y, x) { below_with_rest(y, x, y_rest, x_rest) }
    if is_below(x_rest, y_rest) { below_after(x, x_rest, y_rest) }
    if is_below(y_rest, x_rest) { below_after(x, y_rest, x_rest) }
  }
}
