// Exact decimal numbers. A float would make neighboring 64-bit ids equal.

const max_exponent = 999_999_999

// The value is 0.DIGITS times ten to the power of `point`. The digits neither begin nor end with a
// zero, so each value has one form, and zero has no digits.
pub type Number {
  pub readonly is_negative: Bool = false,
  pub readonly digits: Text = "",
  pub readonly point: Int = 0,
}

// Reads a number that's already known to be valid JSON. Returns none if its exponent is too large.
pub fn parse(written: Str) -> Number? {
  unsigned = written.trim_prefix("-")
  (mantissa, power) = if unsigned.has('E') { unsigned.cut('E') } else { unsigned.cut('e') }
  exponent = if power is some(text) { try text.to_int() } else { 0 }
  if not (-max_exponent <= exponent <= max_exponent) { return none }

  (whole, fraction) = mantissa.cut('.')
  all_digits = "{whole}{fraction else ""}"
  leading_zeros = all_digits.skip(0, "0")
  if leading_zeros == all_digits.size { return Number {} }

  Number {
    is_negative: unsigned.size < written.size,
    digits: all_digits.trim_chars("0"),
    point: whole.size - leading_zeros + exponent,
  }
}

expect parse("-0.0e5") == Number {}
expect parse("-0.0120") == Number { is_negative: true, digits: "12", point: -1 }
expect parse("1200") == parse("1.2E+003")
expect parse("1e1000000000") is none and parse("1e-99999999999999999999") is none
