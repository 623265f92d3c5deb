// A place from which a merge can be resumed, and its token. The server saves nothing, so the token
// holds all that there is to know.
import bytes { Bytes }
import codec
import crc
import ./plan { Fingerprint, Plan }
import ./sort_key { SortKey }
import ./watch { FieldBits }
import ./wire { MergeError }

// The result's first `sent_count` records were made from the first `used_counts` of each feed.
// Of those, `blank_count` were blank, and the rest are the records that sort at or before `key`.
pub data Checkpoint {
  sent_count: Int,
  used_counts: List<Int>,
  key: SortKey,
  blank_count: Int = 0,
  unseen: FieldBits = [],  // the declared fields that none of those records had
}

Checkpoint is Bytes

// What a token holds. Callers keep their tokens, so one has to stay the same to the byte, and
// leaves out the fields that it can. Stet's format writes every field of a record, so each way of
// leaving some out takes a type. Those are only written, and are all read back as a Checkpoint.
data Contents<Fields> { fingerprint: Fingerprint, checkpoint: Fields }
Contents<Fields: Bytes<For>> is Bytes

data WithoutUnseen is Bytes {
  sent_count: Int,
  used_counts: List<Int>,
  key: SortKey,
  blank_count: Int,
}

data WithoutBlanksOrUnseen is Bytes { sent_count: Int, used_counts: List<Int>, key: SortKey }

const checksum_bytes = 4

// A key is at most a few bytes a part larger than its record, the rest takes under 40 KB, and
// base64 adds a third.
pub const max_token_bytes = 2 * plan.max_record_limit

pub fn Checkpoint.token(self, fingerprint: Fingerprint) -> Text {
  Checkpoint { sent_count, used_counts, key, blank_count, unseen } = self
  if not unseen.is_empty() {
    pack(fingerprint, self)
  } else if blank_count != 0 {
    pack(fingerprint, WithoutUnseen { sent_count, used_counts, key, blank_count })
  } else {
    pack(fingerprint, WithoutBlanksOrUnseen { sent_count, used_counts, key })
  }
}

// The checkpoint that a merge is to resume from, if there is one.
pub fn declared_in(agreed: Plan) -> Checkpoint? {
  // A token is never ignored, and one that's accepted has a count for each feed.
  claim if succeeds { (result is none) == (agreed.resume is none) }
  claim if succeeds and result is some(place) { place.used_counts.size == agreed.feeds }

  contents = unpack(try agreed.resume)
    else fail MergeError { reason: :bad_declaration, message: "the token is damaged" }

  if contents.fingerprint != agreed.fingerprint()
      or contents.checkpoint.used_counts.size != agreed.feeds
      or not watch.are_declared(contents.checkpoint.unseen, agreed) {
    fail MergeError {
      reason: :bad_declaration,
      message: "mismatch: the token was given for other feeds, key, duplicates, version or rules",
    }
  }

  contents.checkpoint
}

// No JSON writer has a reason to escape a character of URL-safe base64.
fn pack<Fields: Bytes<bytes.Anywhere>>(fingerprint: Fingerprint, take checkpoint: Fields) -> Text {
  var packed = bytes.encode(Contents { fingerprint, checkpoint })
  packed.put_le32(crc.crc32(0, packed))
  codec.base64_url(packed)
}

fn unpack(token: Str) -> Contents<Checkpoint>? {
  packed = try codec.from_base64_exact(token, codec.base64_url_safe)
  end = packed.size - checksum_bytes
  checksum = try packed.le32(end)
  if checksum != crc.crc32(0, packed[..end]) { return none }
  bytes.try_decode<Contents<Checkpoint>>(packed[..end])
}
