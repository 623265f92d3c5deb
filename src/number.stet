// Exact decimal numbers. A float would make neighboring 64-bit ids equal.
import big
import ./exact

part proofs/number

const max_exponent = 999_999_999

// The value is 0.DIGITS times ten to the power of `point`. The digits neither begin nor end with a
// zero, so each value has one form, and zero has no digits.
pub type Number {
  pub readonly is_negative: Bool = false,
  pub readonly digits: Text = "",
  pub readonly point: Int = 0,
}
  claim is_digits(@digits)
  claim if @digits.is_empty() {
    not @is_negative and @point == 0
  } else {
    @digits[0] != '0' and @digits[@digits.size - 1] != '0'
  }

pub spec fn Number.value(self) -> exact.Value {
  magnitude = value_of_digits(@digits, 10)
  exact.Value {
    units: if @is_negative { -magnitude } else { magnitude },
    exponent: @point - @digits.size,
  }
}

pub spec fn is_in_range(written: [u8]) -> Bool {
  exact.written_exponent(written) is some(power) and -999_999_999 <= power <= 999_999_999
}

// Reads a number that's already known to be valid JSON. Returns none if its exponent is too large.
pub fn parse(written: Str) -> Number? {
  claim if result is some(parsed) { exact.is_equal(parsed.value(), exact.of(written)) }
  claim (result is not none) == is_in_range(written)

  unsigned = written.trim_prefix("-")
  (mantissa, power) = if unsigned.has('E') { unsigned.cut('E') } else { unsigned.cut('e') }
  exponent = if power is some(text) { try text.to_int() } else { 0 }
  if not (-max_exponent <= exponent <= max_exponent) { return none }

  (whole, fraction) = mantissa.cut('.')
  all_digits = "{whole}{fraction else ""}"
  if not all_digits.bytes.all(digit => digit.is_digit()) { panic("the number is valid JSON") }

  leading_zeros = all_digits.skip(0, "0")
  prove exact.of(written).exponent == exponent + whole.size - all_digits.size
  prove exact.of(written).units
    == if unsigned.size < written.size {
      -value_of_digits(all_digits, 10)
    } else {
      value_of_digits(all_digits, 10)
    }

  if leading_zeros == all_digits.size {
    proof zeros_are_nothing(all_digits)
    return Number {}
  }

  spec end = all_digits.bytes.skip_back("0")
  prove leading_zeros < end
  prove all_digits.trim_chars("0") == all_digits.bytes[leading_zeros..end]
  proof zeros_around(all_digits, leading_zeros, end)
  Number {
    is_negative: unsigned.size < written.size,
    digits: all_digits.trim_chars("0"),
    point: whole.size - leading_zeros + exponent,
  }
}

// Adding takes time and memory for every place between the highest digit and the lowest, and a
// short exponent could ask for a billion. This is enough for any float or 256-bit integer.
pub const max_places = 400

pub fn Number.can_be_added(self) -> Bool {
  @point <= max_places and @decimal_places() <= max_places
}

fn Number.decimal_places(self) -> Size { max(@digits.size - @point, 0) }

// The value times ten to the power of `places`.
fn Number.scaled(self, places: Int) -> big.Integer {
  proved require -places <= @value().exponent
  claim result.value() == @value().in_units(-places)

  if @digits.is_empty() { return big.Integer.from_int(0) }
  written = @digits + "0".repeat(places + @point - @digits.size)
  proof zeros_around(written, 0, @digits.size)
  magnitude = big.Nat.parse_decimal(written) else panic("only numbers of a limited size are added")
  big.Integer.from_sign_and_magnitude(@is_negative, magnitude)
}

// Returns the exact sum as JSON, with no exponent and no zeros at the end of its fraction.
pub fn sum_text(a: Number, b: Number) -> Text {
  claim exact.is_equal(exact.of(result), exact.sum(a.value(), b.value()))
  claim is_plain(result)

  places = max(a.decimal_places(), b.decimal_places())
  total = a.scaled(places).add(b.scaled(places))
  text = plain_text(total, places)
  proof exact.sum_in_units(a.value(), b.value(), -places)
  proof exact.any_unit_will_do(exact.of(text), exact.sum(a.value(), b.value()), -places)
  text
}

// Whether a number has no exponent, and no zeros at the end of its fraction.
pub spec fn is_plain(written: [u8]) -> Bool {
  (every byte in written { '0' <= byte <= '9' or byte == '-' or byte == '.' })
    and (if written.has('.') { '1' <= written[written.size - 1] <= '9' })
}

// Writes `units` divided by ten to the power of `places`.
fn plain_text(units: big.Integer, places: Size) -> Text {
  claim -places <= exact.of(result).exponent and exact.of(result).in_units(-places) == units.value()
  claim is_plain(result)

  digits = units.magnitude.decimal().pad_start(places + 1, '0')
  proof padded_decimal(units.magnitude.value(), places + 1)
  whole = digits[..digits.size - places]
  fraction = digits[digits.size - places..]
  kept = if fraction.bytes.find_last_where(digit => digit != '0') is some(last) {
    last + 1
  } else {
    0
  }

  var text = if units.negative { "-" } else { "" }
  text.add(whole)
  if kept > 0 { text.add(".{fraction[..kept]}") }

  proof zeros_around(digits, 0, whole.size + kept)
  prove digits.bytes[..whole.size + kept] == whole.bytes + fraction.bytes[..kept]
  proof plain_text_reads_back(text, units.negative, whole, fraction.bytes[..kept])
  text
}
