// Lemmas about strings of decimal digits.
part of number

spec fn is_digits(digits: [u8]) -> Bool {
  every digit in digits { '0' <= digit <= '9' }
}

proof fn joined_digits(a: [u8], b: [u8]) {
  claim value_of_digits(a + b, 10)
    == value_of_digits(a, 10) * Int(10).power(b.size) + value_of_digits(b, 10)

  if b.size > 0 { joined_digits(a, b[..b.size - 1]) }
}

proof fn zeros_are_nothing(zeros: [u8]) {
  require every digit in zeros { digit == '0' }
  claim value_of_digits(zeros, 10) == 0

  if zeros.size > 0 { zeros_are_nothing(zeros[..zeros.size - 1]) }
}

// Zeros in front change nothing, and each one behind multiplies by ten.
proof fn zeros_around(digits: [u8], start: Int, end: Int) {
  require 0 <= start <= end <= digits.size
  require every i in 0..start { digits[i] == '0' }
  require every i in end..digits.size { digits[i] == '0' }
  claim value_of_digits(digits, 10)
    == value_of_digits(digits[start..end], 10) * Int(10).power(digits.size - end)

  joined_digits(digits[..start], digits[start..end])
  joined_digits(digits[..end], digits[end..])
}

// The value of the digits, once zeros are added behind them to make `width`.
spec fn padded_value(digits: [u8], width: Int) -> Int {
  claim result >= 0

  value_of_digits(digits, 10) * Int(10).power(width - digits.size)
}

proof fn first_digit_leads(digits: [u8], width: Int) {
  require 0 < digits.size <= width
  claim padded_value(digits, width)
    == digit_of(digits[0]) * Int(10).power(width - 1) + padded_value(digits[1..], width - 1)

  joined_digits(digits[..1], digits[1..])
  power_of_sum(10, digits.size - 1, width - digits.size)
}

proof fn padded_value_fits(digits: [u8], width: Int) {
  require is_digits(digits), digits.size <= width
  claim padded_value(digits, width) < Int(10).power(width)

  if digits.size > 0 {
    first_digit_leads(digits, width)
    padded_value_fits(digits[1..], width - 1)
  }
}

proof fn padded_value_rises(a: [u8], b: [u8], width: Int) {
  require is_digits(a), is_digits(b), a.size <= width, b.size <= width
  require a < b, b.last() != '0'
  claim padded_value(a, width) < padded_value(b, width)

  if a.size > 0 {
    less_past(a, b, 0)

    // The first digits decide, unless they're the same.
    first_digit_leads(a, width)
    first_digit_leads(b, width)
    if a[0] == b[0] {
      padded_value_rises(a[1..], b[1..], width - 1)
    } else {
      padded_value_fits(a[1..], width - 1)
    }
  }
}

// The size of a number, in a unit that's no larger than its last digit's.
proof fn magnitude_bounds(n: Number, exponent: Int) {
  require exponent <= n.value().exponent
  claim n.value().in_units(exponent)
    == (if n.is_negative { -1 } else { 1 }) * padded_value(n.digits, n.point - exponent)
  claim if n.digits.is_empty() {
    padded_value(n.digits, n.point - exponent) == 0
  } else {
    Int(10).power(n.point - exponent - 1)
      <= padded_value(n.digits, n.point - exponent)
      < Int(10).power(n.point - exponent)
  }

  if n.digits.size > 0 {
    first_digit_leads(n.digits, n.point - exponent)
    padded_value_fits(n.digits, n.point - exponent)
  }
}

proof fn magnitudes_rise(a: Number, b: Number, exponent: Int) {
  require exponent <= a.value().exponent, exponent <= b.value().exponent
  require a.digits.size > 0, b.digits.size > 0
  claim if looks_smaller(a, b) {
    padded_value(a.digits, a.point - exponent) < padded_value(b.digits, b.point - exponent)
  }

  if a.point < b.point {
    // Each is within a factor of ten of the power that its point gives.
    magnitude_bounds(a, exponent)
    magnitude_bounds(b, exponent)  // So `a` is below the least that `b` could be.
    power_grows_with_exponent(10, a.point - exponent, b.point - exponent - 1)
  } else if looks_smaller(a, b) {
    padded_value_rises(a.digits, b.digits, a.point - exponent)
  }
}

// Whether `a` has the lower point, or the same point and the earlier digits.
pub spec fn looks_smaller(a: Number, b: Number) -> Bool {
  a.point < b.point or (a.point == b.point and a.digits < b.digits)
}

pub spec fn Number.sign(self) -> Int {
  if @digits.is_empty() { 0 } else if @is_negative { -1 } else { 1 }
}

// The form of two numbers tells which is less.
pub proof fn forms_compare_by_value(a: Number, b: Number) {
  claim exact.is_equal(a.value(), b.value()) == (a == b)
  claim exact.is_less(a.value(), b.value())
    == if a.sign() != b.sign() {
      a.sign() < b.sign()
    } else if a.is_negative {
      looks_smaller(b, a)
    } else {
      looks_smaller(a, b)
    }

  exponent = min(a.value().exponent, b.value().exponent)
  if a.digits.size > 0 and b.digits.size > 0 {
    magnitudes_rise(a, b, exponent)
    magnitudes_rise(b, a, exponent)
  }
}

proof fn padded_decimal(n: Int, width: Int) {
  require n >= 0
  claim is_digits(decimal(n).pad_start(width, '0'))
  claim value_of_digits(decimal(n).pad_start(width, '0'), 10) == n

  zeros = repeated_byte('0', width - decimal(n).char_count())
  zeros_are_nothing(zeros)
  joined_digits(zeros, decimal(n))
}

proof fn plain_text_reads_back(text: [u8], is_negative: Bool, whole: [u8], fraction: [u8]) {
  require is_digits(whole), is_digits(fraction), whole.size > 0, fraction.last() != '0'
  require text
    == (if is_negative { "-".bytes } else { [] })
      + whole
      + (if fraction.size > 0 { ['.'] + fraction } else { [] })
  claim exact.of(text).exponent == -fraction.size
  claim exact.of(text).units
    == (if is_negative { -1 } else { 1 }) * value_of_digits(whole + fraction, 10)
  claim is_plain(text)

  unsigned = whole + (if fraction.size > 0 { ['.'] + fraction } else { [] })
  prove text.starts_with("-") == is_negative
  prove not unsigned.has('E') and not unsigned.has('e')
}
