// What a written number means, in plain arithmetic. Only claims use this.

// `units` times ten to the power of `exponent`.
pub spec data Value { units: Int, exponent: Int }

// The number as a count of a unit that's no larger than its own.
pub spec fn Value.in_units(self, exponent: Int) -> Int {
  @units * Int(10).power(@exponent - exponent)
}

pub spec fn is_less(a: Value, b: Value) -> Bool {
  exponent = min(a.exponent, b.exponent)
  a.in_units(exponent) < b.in_units(exponent)
}

pub spec fn is_equal(a: Value, b: Value) -> Bool {
  exponent = min(a.exponent, b.exponent)
  a.in_units(exponent) == b.in_units(exponent)
}

pub spec fn sum(a: Value, b: Value) -> Value {
  exponent = min(a.exponent, b.exponent)
  Value { units: a.in_units(exponent) + b.in_units(exponent), exponent }
}

// Splits a JSON number, such as -12.50e3, into 12.50 and any exponent.
spec fn split(written: [u8]) -> ([u8], [u8]?) {
  unsigned = if written.starts_with("-") { written[1..] } else { written }
  if unsigned.has('E') { unsigned.cut('E') } else { unsigned.cut('e') }
}

pub spec fn written_exponent(written: [u8]) -> Int? {
  if split(written).1 is some(digits) { parsed_int(digits) } else { 0 }
}

// The value of a JSON number.
pub spec fn of(written: [u8]) -> Value {
  (whole, after_point) = split(written).0.cut('.')
  fraction = after_point else []
  magnitude = value_of_digits(whole + fraction, 10)
  Value {
    units: if written.starts_with("-") { -magnitude } else { magnitude },
    exponent: (written_exponent(written) else 0) - fraction.size,
  }
}

// Two numbers compare alike in any unit that's small enough.
pub proof fn any_unit_will_do(a: Value, b: Value, exponent: Int) {
  require exponent <= a.exponent, exponent <= b.exponent
  claim is_less(a, b) == (a.in_units(exponent) < b.in_units(exponent))
  claim is_equal(a, b) == (a.in_units(exponent) == b.in_units(exponent))

  shared = min(a.exponent, b.exponent)
  in_smaller_units(a, shared, exponent)
  in_smaller_units(b, shared, exponent)
}

pub proof fn in_smaller_units(a: Value, larger: Int, smaller: Int) {
  require smaller <= larger <= a.exponent
  claim a.in_units(smaller) == a.in_units(larger) * Int(10).power(larger - smaller)

  power_of_sum(10, a.exponent - larger, larger - smaller)
}

pub proof fn equals_compare_alike(a: Value, also_a: Value, b: Value, also_b: Value) {
  require is_equal(a, also_a), is_equal(b, also_b)
  claim is_less(a, b) == is_less(also_a, also_b) and is_equal(a, b) == is_equal(also_a, also_b)

  exponent = min(min(a.exponent, also_a.exponent), min(b.exponent, also_b.exponent))
  any_unit_will_do(a, also_a, exponent)
  any_unit_will_do(b, also_b, exponent)
  any_unit_will_do(a, b, exponent)
  any_unit_will_do(also_a, also_b, exponent)
}

pub proof fn equality_chains(a: Value, b: Value, c: Value) {
  require is_equal(a, b), is_equal(b, c)
  claim is_equal(a, c)

  equals_compare_alike(a, b, c, c)
}

pub proof fn equals_add_alike(a: Value, also_a: Value, b: Value, also_b: Value) {
  require is_equal(a, also_a), is_equal(b, also_b)
  claim is_equal(sum(a, b), sum(also_a, also_b))

  exponent = min(min(a.exponent, also_a.exponent), min(b.exponent, also_b.exponent))
  any_unit_will_do(a, also_a, exponent)
  any_unit_will_do(b, also_b, exponent)
  sum_in_units(a, b, exponent)
}

pub proof fn sum_in_units(a: Value, b: Value, exponent: Int) {
  require exponent <= a.exponent, exponent <= b.exponent
  claim sum(a, b).in_units(exponent) == a.in_units(exponent) + b.in_units(exponent)

  in_smaller_units(a, min(a.exponent, b.exponent), exponent)
  in_smaller_units(b, min(a.exponent, b.exponent), exponent)
}
