const id_key = `"key":[{"field":"id","ordering":"number"}]`

// Declares two feeds that are sorted by id, with more settings such as `,"allowance":1`.
fn declare(settings: Str) -> Plan { parse("\{\"feeds\":2,{id_key}{settings}}") }

test "a declaration has defaults" {
  plan = declare("")
  expect plan.key
    == [KeyPart { field: "id", ordering: :number, direction: :ascending, missing: :last }]
  expect plan.allowance == 64 and plan.max_record_bytes == 65_536
}

test "the allowance is lowered until every feed's fits in memory" {
  expect declare(`,"allowance":1024,"max_record_bytes":100`).allowance == 1024
  expect declare(`,"allowance":1024,"max_record_bytes":1048576`).allowance == 16
  expect parse("\{\"feeds\":512,{id_key}}").allowance == 1
  expect parse("\{\"feeds\":513,{id_key}}") fails BadPlan { .. }
  expect parse("\{\"feeds\":4096,{id_key},\"max_record_bytes\":8192}").allowance == 1
  expect parse("\{\"feeds\":4096,{id_key},\"max_record_bytes\":2}").allowance == 16
}

test "a mistake in a declaration is refused" {
  declaration = each(
    "",
    "[]",
    "\{{id_key}}",
    "\{\"feeds\":0,{id_key}}",
    "\{\"feeds\":4097,{id_key},\"max_record_bytes\":2}",
    "\{\"feeds\":2,{id_key},\"allowance\":0}",
    "\{\"feeds\":2,{id_key},\"checkpoint_every\":0}",
    "\{\"feeds\":2,{id_key},\"checkpoint_every\":1.5}",
    "\{\"feeds\":2,{id_key},\"checkpoint_every\":1000000001}",
    "\{\"feeds\":2,{id_key},\"alowance\":1}",
    "\{\"feeds\":2,{id_key},\"duplicates\":\"drop\"}",
    "\{\"feeds\":2,{id_key},\"version\":\{\"field\":\"v\",\"ordering\":\"text\"}}",
    "\{\"feeds\":2,{id_key},\"rules\":\{\"n\":\"max\"}}",
    "\{\"feeds\":2,{id_key},\"duplicates\":\"combine\",\"rules\":\{\"id\":\"max\"}}",
    `{"feeds":2,"key":[]}`,
    `{"feeds":2,"key":[{"field":"id"}]}`,
    `{"feeds":2,"key":[{"field":"id","ordering":"text","direction":"up"}]}`,
    `{"feeds":2,"key":[{"field":"id","ordering":"text"},{"field":"id","ordering":"number"}]}`,
  )

  expect parse(declaration) fails BadPlan { .. }
}

const full_declaration = `{"feeds":2,"duplicates":"combine",`
  + `"key":[{"field":"id","ordering":"number"},{"field":"name","ordering":"text"}],`
  + `"version":{"field":"v","ordering":"number"},"rules":{"a":"sum","b":"min"}}`

fn keeps_fingerprint(part: Str, replacement: Str) -> Bool {
  expect full_declaration.contains(part)
  parse(full_declaration.replace(part, replacement)).fingerprint()
    == parse(full_declaration).fingerprint()
}

test "spelling and limits make no difference to a fingerprint" {
  (part, replacement) = each(
    (`"field":"id"`, `"missing":"last", "direction":"ascending", "field":"\u0069d"`),
    (`"field":"v","ordering":"number"`, `"ordering":"number","field":"v"`),
    (`"a":"sum","b":"min"`, `"b":"min","a":"sum"`),
    (`"a":"sum"`, `"c":"newest","a":"sum"`),
    (`"feeds":2`, `"allowance":1,"max_record_bytes":9,"checkpoint_every":1000000000,"feeds":2`),
  )

  expect keeps_fingerprint(part, replacement)
  expect declare(`,"duplicates":"keep","version":null,"rules":{}`).fingerprint()
    == declare("").fingerprint()
}

test "all that could change the result changes the fingerprint" {
  (part, replacement) = each(
    (`"feeds":2`, `"feeds":3`),
    (`"id"`, `"ID"`),
    (`"id"`, `"id","direction":"descending"`),
    (`"name"`, `"name","missing":"first"`),
    (`"text"`, `"number"`),
    (`,{"field":"name","ordering":"text"}`, ""),
    (
      `"id","ordering":"number"},{"field":"name","ordering":"text"`,
      `"name","ordering":"text"},{"field":"id","ordering":"number"`,
    ),
    (`"v"`, `"w"`),
    (`"v","ordering":"number"`, `"v","ordering":"text"`),
    (`"version":{"field":"v","ordering":"number"},`, ""),
    (`"min"`, `"max"`),
    (`"min"`, `"newest"`),
    (`"b"`, `"c"`),
  )

  expect not keeps_fingerprint(part, replacement)
  expect declare(`,"duplicates":"newest"`).fingerprint() != declare("").fingerprint()
}
