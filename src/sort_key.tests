import ./plan { Direction, MissingPlace }

fn key_of(record: Str, parts: [KeyPart]) -> SortKey { of(json.parse(record).root(), parts) }

fn value_key(value: Str, part: KeyPart) -> SortKey { key_of("\{\"v\":{value}}", [part]) }

const rising_numbers: [Str] = [
  "-1e999999999", "-1e400", "-100", "-99.5", "-10", "-9", "-1.01", "-1", "-0.11", "-0.1", "-1e-400",
  "0", "1e-999999999", "0.09", "0.1", "0.11", "1", "1.000000000000000000001", "9", "10", "11",
  "9007199254740992", "9007199254740993", "18446744073709551616", "1e400", "1e999999999",
]

const rising_texts: [Str] = [
  `""`,
  `"\u0000"`,
  `"\u0000\u0000"`,
  `"\u0001"`,
  `"10"`,
  `"9"`,
  `"Z"`,
  `"a"`,
  `"a\u0000"`,
  `"a "`,
  `"ab"`,
  `"b"`,
  `"é"`,
  `"\uffff"`,
  `"😀"`,
  `"\udbff\udfff"`,
]

test "values follow the direction, and a missing one goes to its place in either direction" {
  part = KeyPart {
    field: "v",
    ordering: each(Ordering.all),
    direction: each(Direction.all),
    missing: each(MissingPlace.all),
  }

  rising = if part.ordering is :number { rising_numbers } else { rising_texts }
  var keys = rising.map(value => value_key(value, part))
  if part.direction is :descending { keys.reverse() }
  keys.insert(if part.missing is :first { 0 } else { keys.size }, key_of("\{}", [part]))

  for i in 1..keys.size {
    expect keys[i - 1] < keys[i]
    expect not keys[i].starts_with(keys[i - 1])
  }

  expect value_key("null", part) == key_of("\{}", [part])
}

test "a value's spelling doesn't matter" {
  numeric = KeyPart { field: "v", ordering: :number }
  expect value_key(each("100.0", "1e2", "0.1E+3", "1000e-1"), numeric) == value_key("100", numeric)
  expect value_key("-0", numeric) == value_key("0", numeric)

  textual = KeyPart { field: "v", ordering: :text }
  expect value_key(`"\u00e9"`, textual) == value_key(`"é"`, textual)
}

test "a later part only settles ties" {
  parts = [
    KeyPart { field: "a", ordering: :text },
    KeyPart { field: "b", ordering: :number, direction: :descending },
  ]

  records = [`{"a":"x","b":2}`, `{"b":1,"a":"x"}`, `{"a":"x"}`, `{"a":"x\u0000","b":9}`, `{"b":99}`]
  for i in 1..records.size {
    expect key_of(records[i - 1], parts) < key_of(records[i], parts)
  }
}

test "a value of the wrong type is refused" {
  expect value_key(each(`"1"`, "true", "[1]", "1e1000000000"), KeyPart {
    field: "v",
    ordering: :number,
  }) fails BadValue { .. }

  expect value_key(each("1", "false", "\{}"), KeyPart {
    field: "v",
    ordering: :text,
  }) fails BadValue { .. }
}

data Written { whole: i32, fraction: u8?, exponent: i8? }

fn Written.text(self) -> Text {
  "{@whole}"
    + (@fraction.map(digits => ".{digits.zero_pad(3)}") else "")
    + (@exponent.map(power => "e{power}") else "")
}

test "numbers compare as the JSON library compares them" (a: Written, b: Written) {
  part = KeyPart { field: "v", ordering: :number }
  left = json.Number.of(a.text()) else panic("not a number")
  right = json.Number.of(b.text()) else panic("not a number")
  comparison = left.compare(right) else panic("not comparable")
  expect (value_key(a.text(), part) < value_key(b.text(), part)) == (comparison < 0)
  expect (value_key(a.text(), part) == value_key(b.text(), part)) == (comparison == 0)
}

test "texts compare by their bytes" (a: Text, b: Text) {
  part = KeyPart { field: "v", ordering: :text }
  expect (value_key(json.quote(a), part) < value_key(json.quote(b), part)) == (a < b)
}
