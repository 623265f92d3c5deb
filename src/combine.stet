// Combines records field by field.
import json
import ./number { Number }
import ./plan { Plan, Rule }
import ./record { Record }
import ./sort_key { SortKey }

// A field's value so far, as JSON. `rank` is what its rule compares: the version of the record that
// it came from, or the value itself.
data Field { value: Text, rank: SortKey }

// `size` is that of `text()`, once there's a field.
pub type Combined { fields: Map<Text, Field> = Map(), size: Int = "\{".size }

// The combined record has outgrown the limit on a record's size.
pub data TooLarge {}

pub fn Combined.new() -> Combined { Combined {} }

// Records have to be added in the merged order, which settles ties between versions.
pub fn Combined.add(edit self, added: Record, agreed: Plan) {
  document = added.document()
  members = document.root().as_object() else panic("an accepted record is an object")
  for member in members {
    rule = agreed.rule_for(member.name)
    offered = Field { value: member.value.json(), rank: rank(rule, member, added.version) }
    if edit @fields.get(member.name) is some(field) {
      @size -= field.value.size
      field.update(rule, offered)
      @size += field.value.size
    } else {
      var field = Field { value: "null", rank: [] }
      field.update(rule, offered)
      @size += json.quote(member.name).size + ":,".size + field.value.size
      @fields.put(member.name, field)
    }
  }

  if @size > agreed.max_record_bytes { fail TooLarge {} }
}

fn rank(rule: Rule, member: json.Member, version: SortKey) -> SortKey {
  match rule {
    :newest | :oldest => version
    :sum => []
    :min | :max => sort_key.of_value(member.name, member.value) catch _ {
      panic("an accepted record's values suit their rules")
    }
  }
}

// A null counts as no value, under every rule.
fn Field.update(edit self, rule: Rule, take offered: Field) {
  if offered.value == "null" { return }
  is_first = @value == "null"
  match rule {
    :newest | :max => if is_first or offered.rank >= @rank { self = offered }
    :oldest | :min => if is_first or offered.rank < @rank { self = offered }

    // Even a first value is added, so that every sum is written in the same form.
    :sum =>
      @value = number.sum_text(addend(if is_first { "0" } else { @value }), addend(offered.value))
  }
}

fn addend(written: Str) -> Number {
  number.parse(written) else panic("an accepted record's values suit their rules")
}

// The fields are in the order in which they first appeared.
pub fn Combined.text(self) -> Text {
  members = @fields.map((name, field) => "{json.quote(name)}:{field.value}")
  "\{{members.join(",")}}"
}
