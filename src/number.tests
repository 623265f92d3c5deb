import json

fn read(written: Str) -> Number { parse(written) else panic("not a number") }

fn sum(a: Str, b: Str) -> Text { sum_text(read(a), read(b)) }

test "a value has one form" {
  expect parse("-0.0e5") == Number {}
  expect parse("-0.0120") == Number { is_negative: true, digits: "12", point: -1 }
  expect parse("1200") == parse("1.2E+003")
}

test "an exponent has a limit" {
  expect parse(each("1e1000000000", "1e-1000000000", "1e-99999999999999999999")) is none
}

test "a sum is exact" {
  expect sum("0.1", "0.2") == "0.3"
  expect sum("9223372036854775807", "1") == "9223372036854775808"
  expect sum("1.50", "1.50") == "3"
  expect sum("-1e2", "100") == "0"
  expect sum("0", "-0.05") == "-0.05"
  expect sum("1e3", "1e-3") == "1000.001"
}

test "numbers of up to 400 places on each side can be added" {
  expect read("9e399").can_be_added() and read("1e-400").can_be_added()
  expect not read(each("1e400", "1e-401", "1.5e-400")).can_be_added()
  expect sum("9e399", "1e-400").size == 801
}

test "sums agree with integers" (a: i32, b: i32, shift: u8) {
  written = sum("{a}e-{shift}", "{b}.0e-{shift}")
  expect json.Number.of(written) is not none
  expect read(written) == read("{Int(a) + b}e-{shift}")
  expect read(sum("{a}", "{b}e-3")) == read("{Int(a) * 1000 + b}e-3")
}
