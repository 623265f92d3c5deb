// Exact decimal numbers. A float would make neighboring 64-bit ids equal.
import big

const max_exponent = 999_999_999

// The value is 0.DIGITS times ten to the power of `point`. The digits neither begin nor end with a
// zero, so each value has one form, and zero has no digits.
pub type Number {
  pub readonly is_negative: Bool = false,
  pub readonly digits: Text = "",
  pub readonly point: Int = 0,
}

// Reads a number that's already known to be valid JSON. Returns none if its exponent is too large.
pub fn parse(written: Str) -> Number? {
  unsigned = written.trim_prefix("-")
  (mantissa, power) = if unsigned.has('E') { unsigned.cut('E') } else { unsigned.cut('e') }
  exponent = if power is some(text) { try text.to_int() } else { 0 }
  if not (-max_exponent <= exponent <= max_exponent) { return none }

  (whole, fraction) = mantissa.cut('.')
  all_digits = "{whole}{fraction else ""}"
  leading_zeros = all_digits.skip(0, "0")
  if leading_zeros == all_digits.size { return Number {} }

  Number {
    is_negative: unsigned.size < written.size,
    digits: all_digits.trim_chars("0"),
    point: whole.size - leading_zeros + exponent,
  }
}

// Adding takes time and memory for every place between the highest digit and the lowest, and a
// short exponent could ask for a billion. This is enough for any float or 256-bit integer.
pub const max_places = 400

pub fn Number.can_be_added(self) -> Bool {
  @point <= max_places and @decimal_places() <= max_places
}

fn Number.decimal_places(self) -> Size { max(@digits.size - @point, 0) }

// The value times ten to the power of `places`.
fn Number.scaled(self, places: Int) -> big.Integer {
  if @digits.is_empty() { return big.Integer.from_int(0) }
  written = @digits + "0".repeat(places + @point - @digits.size)
  magnitude = big.Nat.parse_decimal(written) else panic("only numbers of a limited size are added")
  big.Integer.from_sign_and_magnitude(@is_negative, magnitude)
}

// Returns the exact sum as JSON, with no exponent and no zeros at the end of its fraction.
pub fn sum_text(a: Number, b: Number) -> Text {
  places = max(a.decimal_places(), b.decimal_places())
  total = a.scaled(places).add(b.scaled(places))
  digits = total.magnitude.decimal().pad_start(places + 1, '0')

  var text = if total.negative { "-" } else { "" }
  text.add(digits[..digits.size - places])
  fraction = digits[digits.size - places..]
  if fraction.bytes.find_last_where(digit => digit != '0') is some(last) {
    text.add(".{fraction[..last + 1]}")
  }

  text
}
