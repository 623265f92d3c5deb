// Combines records field by field.
import json
import ./exact
import ./number { Number }
import ./plan { Plan, Rule }
import ./record { Record }
import ./sort_key { SortKey }

// One record's value for a field, as JSON. `rank` is what the field's rule compares: the record's
// version, or the value itself.
data Offer { value: Text, rank: SortKey }

// `offers` has all the values that the field has been offered, in order, apart from nulls.
type Field {
  rule: Rule,
  current: Offer = Offer { value: "null", rank: [] },
  offers: ProofOnly<List<Offer>> = proof_only([]),
}
  claim (@current.value == "null") == @offers.is_empty()

  // The field has the value that its rule picks from all of them, or their exact sum.
  claim @offers.is_empty() or match @rule {
    :newest | :max => any at in 0..@offers.size {
      @offers[at] == @current and is_last_greatest(@offers, at)
    }
    :oldest | :min => any at in 0..@offers.size {
      @offers[at] == @current and is_first_least(@offers, at)
    }
    :sum =>
      exact.is_equal(exact.of(@current.value), total(@offers)) and number.is_plain(@current.value)
  }

spec fn is_last_greatest(offers: [Offer], at: Int) -> Bool {
  require 0 <= at < offers.size

  every i in 0..offers.size {
    if i <= at { offers[i].rank <= offers[at].rank } else { offers[i].rank < offers[at].rank }
  }
}

spec fn is_first_least(offers: [Offer], at: Int) -> Bool {
  require 0 <= at < offers.size

  every i in 0..offers.size {
    if i < at { offers[i].rank > offers[at].rank } else { offers[i].rank >= offers[at].rank }
  }
}

spec fn total(offers: [Offer]) -> exact.Value {
  last = offers.last() else return exact.Value { units: 0, exponent: 0 }
  exact.sum(total(offers[..offers.size - 1]), exact.of(last.value))
}

// `size` is that of `text()`, once there's a field.
pub type Combined {
  fields: Map<Text, Field> = Map(),
  pub readonly size: Int = "\{".size,
  pub readonly records: ProofOnly<List<Record>> = proof_only([]),  // all that have been added
}
  claim @size
    == 1 + @fields.entry_list()
      .sum(entry => json.quote(entry.key).size + 2 + entry.value.current.value.size)

pub fn Combined.new() -> Combined {
  claim result.records == []

  Combined {}
}

// Records have to be added in the merged order, which settles ties between versions.
pub fn Combined.add(edit self, added: Record, agreed: Plan) {
  claim @records == old @records + [added]

  document = added.document()
  members = document.root().as_object() else panic("an accepted record is an object")
  for member in members { @add_member(member, added.version, agreed) }
  @records = proof_only(@records + [added])
}

fn Combined.add_member(edit self, member: json.Member, version: SortKey, agreed: Plan) {
  claim @records == old @records

  // The value goes to the field of its own name, which has the declared rule, and to no other.
  spec before = (old @fields).get(member.name) else Field { rule: agreed.rule_for(member.name) }
  claim @fields.get(member.name) is some(field)
    and field.rule == before.rule
    and if member.value.json() == "null" {
      field.offers == before.offers
    } else {
      field.offers.last() is some(offer)
        and field.offers == before.offers + [offer]
        and offer.value == member.value.json()
        and match field.rule {
          :newest | :oldest => offer.rank == version
          :min | :max => sort_key.is_rank_of(offer.rank, member.value)
          :sum => true
        }
    }

  claim every name: Text {
    name == member.name or identical(@fields.get(name), (old @fields).get(name))
  }

  if edit @fields.get(member.name) is some(field) {
    @size -= field.current.value.size
    field.update(offer_of(member, field.rule, version))
    @size += field.current.value.size
  } else {
    var field = Field { rule: agreed.rule_for(member.name) }
    field.update(offer_of(member, field.rule, version))
    @size += json.quote(member.name).size + ":,".size + field.current.value.size
    @fields.put(member.name, field)
  }
}

fn offer_of(member: json.Member, rule: Rule, version: SortKey) -> Offer {
  rank: SortKey = match rule {
    :newest | :oldest => version
    :sum => []
    :min | :max => sort_key.of_value(member.name, member.value) catch _ {
      panic("an accepted record's values suit their rules")
    }
  }

  Offer { value: member.value.json(), rank }
}

// A null counts as no value, under every rule.
fn Field.update(edit self, take offered: Offer) {
  claim @rule == old @rule
  claim @offers == if offered.value == "null" { old @offers } else { old @offers + [offered] }

  if offered.value == "null" { return }
  spec earlier = @offers
  @offers = proof_only(@offers + [offered])
  is_first = @current.value == "null"
  match @rule {
    :newest | :max => if is_first or offered.rank >= @current.rank { @current = offered }
    :oldest | :min => if is_first or offered.rank < @current.rank { @current = offered }

    // Even a first value is added, so that every sum is written in the same form.
    :sum => {
      written: Str = if is_first { "0" } else { @current.value }
      so_far = addend(written)
      added = addend(offered.value)
      sum = number.sum_text(so_far, added)
      prove exact.is_equal(exact.of(written), total(earlier))
      proof exact.equality_chains(so_far.value(), exact.of(written), total(earlier))
      proof exact.equals_add_alike(
        so_far.value(),
        total(earlier),
        added.value(),
        exact.of(offered.value),
      )
      prove @offers[..earlier.size] == earlier
      proof exact.equality_chains(
        exact.of(sum),
        exact.sum(so_far.value(), added.value()),
        total(@offers),
      )
      @current.value = sum
    }
  }
}

fn addend(written: Str) -> Number {
  number.parse(written) else panic("an accepted record's values suit their rules")
}

// The fields are in the order in which they first appeared.
pub fn Combined.text(self) -> Text {
  claim if not @fields.is_empty() { result.size == @size }

  members = @fields.map((name, field) => "{json.quote(name)}:{field.current.value}")
  spec entries = @fields.entry_list()
  prove members.size == entries.size

  prove every n in 0..members.size + 1 {
    members[..n].sum(member => member.size) + n
      == entries[..n].sum(entry => json.quote(entry.key).size + 2 + entry.value.current.value.size)
  }

  "\{{members.join(",")}}"
}
