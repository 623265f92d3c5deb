// A record, as the merge sees it, and the checks that it has to pass on the way in.
import json
import ./number
import ./plan { Plan }
import ./sort_key { BadValue, SortKey }
import ./watch { FieldNumber, Watch }

// `text` is the record's JSON, exactly as it was sent.
pub data Record {
  key: SortKey,
  version: SortKey = [],
  text: Text,
  new_fields: List<FieldNumber> = [],  // those of its fields that were unseen when it arrived
}

// Whether the key and the version are those of the record's own text.
pub spec fn Record.is_keyed_by(self, agreed: Plan) -> Bool {
  read_document(@text) is some(document)
    and sort_key.is_key_of(@key, document.root(), agreed.key)
    and if agreed.version is some(version) {
      sort_key.is_rank_of(@version, document.root().at(version.field))
    } else {
      @version == []
    }
}

// Whether the record's own text has this field at its top level, even as null.
pub spec fn Record.has_field(self, name: Str) -> Bool {
  read_document(@text) is some(document) and watch.has_member(document.root(), name)
}

// Whether `new_fields` says which of the fields that are still unseen the record has.
pub spec fn Record.is_watched_by(self, watched: Watch) -> Bool {
  every field in 0..watched.fields.size {
    if watched.unseen.has(field) {
      @new_fields.has(field) == @has_field(watched.fields.key_at(field))
    }
  }
}

pub fn read_document(text: Str) -> json.Doc? {
  json.parse_with(text, json_options) catch _ { none }
}

pub type StopReason = out_of_order | too_large | bad_record | bad_value

// What's wrong with a record. It stops the record's feed.
pub data Fault { reason: StopReason, message: Text }

// `from_request` refuses a byte-order mark, which would otherwise be passed on in the output.
const json_options: json.Options = json.Options { from_request: true, keep_deeper_raw: true }

const blank_bytes = ascii_set(" \t\r")

// Whether a record is blank, and is to be passed over. One that's too large never is, since only
// its start may have been kept.
pub fn is_passed_over(bytes: [u8], agreed: Plan) -> Bool {
  bytes.size <= agreed.max_record_bytes and bytes.skip(0, blank_bytes) == bytes.size
}

pub fn parse(bytes: [u8], agreed: Plan, watched: Watch) -> Record {
  claim if succeeds { result.text == bytes and result.is_keyed_by(agreed) }
  claim if succeeds { result.is_watched_by(watched) }
  claim (fails Fault { reason: :too_large, .. }) == (bytes.size > agreed.max_record_bytes)
  claim never fails Fault { reason: :out_of_order, .. }

  if bytes.size > agreed.max_record_bytes {
    fail Fault { reason: :too_large, message: "it's over {agreed.max_record_bytes} bytes" }
  }

  text = bytes.utf8() else fail Fault { reason: :bad_record, message: "it isn't UTF-8" }
  document = parse_object(text)
  read_values(document.root(), text, agreed, watched) catch e {
    fail Fault { reason: :bad_value, message: e.message }
  }
}

fn read_values(fields: json.Node, text: Str, agreed: Plan, watched: Watch) -> Record {
  proved require fields.is_parsed()

  key = sort_key.of(fields, agreed.key)
  version = sort_key.version_of(fields, agreed.version)
  if not agreed.rules.is_empty() { check_rules(fields, agreed) }
  Record { key, version, text, new_fields: watched.find_in(fields) }
}

// This is checked on the way in, while the record can still be named and its feed stopped.
fn check_rules(fields: json.Node, agreed: Plan) {
  members = fields.as_object() else panic("the record was found to be an object")
  for member in members {
    match agreed.rule_for(member.name) {
      :newest | :oldest => {}
      :min | :max => _ = sort_key.of_value(member.name, member.value)
      :sum => if not is_addend(member.value) {
        fail BadValue {
          message: "{member.name} has to be a number with at most {number.max_places} digits on each side of its point",
        }
      }
    }
  }
}

fn is_addend(value: json.Node) -> Bool {
  match value.value() {
    :null => true
    :number(written) => number.parse(written) is some(addend) and addend.can_be_added()
    else => false
  }
}

// Parses the record again. Few records need that, and a document is much larger than its text.
pub fn Record.document(self) -> json.Doc {
  json.parse_with(@text, json_options) catch _ { panic("an accepted record is valid JSON") }
}

fn parse_object(text: Str) -> json.Doc {
  document = json.parse_with(text, json_options) catch e {
    fail Fault { reason: :bad_record, message: e.public_message() }
  }

  if document.root().value() is not :object(_) {
    fail Fault { reason: :bad_record, message: "it isn't a JSON object" }
  }

  // Every such half is read as U+FFFD, so different keys would be taken for duplicates.
  if json.has_lone_surrogate(text) {
    fail Fault { reason: :bad_record, message: "it has half of a surrogate pair" }
  }

  document
}
