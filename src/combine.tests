import ./watch { Watch }

fn declare(rules: Str) -> Plan {
  plan.parse(
    `{"feeds":1,"key":[{"field":"id","ordering":"number"}],"duplicates":"combine",`
      + `"version":{"field":"v","ordering":"number"},"max_record_bytes":60,"rules":`
      + rules
      + "}"
  )
}

fn combine_all(rules: Str, records: [Str]) -> Text {
  agreed = declare(rules)
  var combined = Combined()
  for text in records {
    combined.add(record.parse(text, agreed, Watch(agreed)), agreed)
  }

  expect combined.size == combined.text().size
  combined.text()
}

test "each field comes from the newest record that has a value for it" {
  records = [
    `{"v":1,"a":"old","b":null,"c":null}`,
    `{"v":3,"a":null,"d":[3]}`,
    `{"v":2,"a":"mid","b":2,"d":2}`,
  ]
  expect combine_all("\{}", records) == `{"v":3,"a":"mid","b":2,"c":null,"d":[3]}`
}

test "between equal versions, the earlier record is the older" {
  records = [`{"v":1,"a":1,"b":1}`, `{"v":1,"a":2,"b":2}`]
  expect combine_all(`{"a":"oldest","b":"newest"}`, records) == `{"v":1,"a":1,"b":2}`
}

test "min and max compare values, with numbers before text" {
  rules = `{"a":"min","b":"max"}`
  expect combine_all(rules, [`{"a":10,"b":10}`, `{"a":9,"b":9}`, `{"a":null}`]) == `{"a":9,"b":10}`
  expect combine_all(rules, [`{"a":"10","b":"10"}`, `{"a":"9","b":"9"}`]) == `{"a":"10","b":"9"}`
  expect combine_all(rules, [`{"a":"1","b":"1"}`, `{"a":2,"b":2}`]) == `{"a":2,"b":"1"}`
}

test "a sum adds every value, whatever its version" {
  records = [`{"v":2,"a":null}`, `{"v":1,"a":0.1}`, `{"v":3}`, `{"v":3,"a":2e-1}`, `{"a":null}`]
  expect combine_all(`{"a":"sum"}`, records) == `{"v":3,"a":0.3}`
}

test "a sum of just one value is written like any other" {
  records = [`{"a":1e2,"b":null}`, `{"b":1.50,"c":-0.0}`]
  expect combine_all(`{"a":"sum","b":"sum","c":"sum"}`, records) == `{"a":100,"b":1.5,"c":0}`
}

test "a value that doesn't suit its rule is refused on the way in" {
  text = each(`{"a":true}`, `{"b":"1"}`, `{"b":1e400}`, `{"b":1e9999999999}`)
  agreed = declare(`{"a":"min","b":"sum"}`)
  expect record.parse(text, agreed, Watch(agreed)) fails record.Fault { reason: :bad_value, .. }
}

test "odd names and values survive" {
  records = [`{"a\"\n":"null"}`, `{"a\"\u000a":null,"":{"x": [1.50]}}`]
  expect combine_all("\{}", records) == `{"a\"\n":"null","":{"x":[1.50]}}`
}
