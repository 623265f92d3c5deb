import bitset { BitSet }
import json

const two_feeds: Plan = Plan { feeds: 2, key: [plan.KeyPart { field: "id", ordering: :number }] }

fn read_back(token: Str) -> Checkpoint? { declared_in(Plan { ..two_feeds, resume: "{token}" }) }

test "a token needs no escapes, and gives its checkpoint back" (
  sent_count: Int,
  used: [Int; 2],
  key: SortKey,
  blank_count: Int,
) {
  checkpoint = Checkpoint {
    sent_count,
    used_counts: used,
    key,
    blank_count: each(0, blank_count),
    unseen: each([], [1]),
  }

  token = checkpoint.token(two_feeds.fingerprint())
  expect token.bytes.all(byte => ' ' <= byte <= '~') and json.quote(token) == "\"{token}\""
  expect read_back(token) == checkpoint
}

test "a token with another fingerprint, or other feeds or fields, is refused as a mismatch" (
  checkpoint: Checkpoint,
  other: Fingerprint,
) {
  given = each(other, two_feeds.fingerprint())
  has_only_id = BitSet.of_words(checkpoint.unseen).list() is [] | [0]
  if given == two_feeds.fingerprint() and checkpoint.used_counts.size == 2 and has_only_id {
    return
  }

  expect read_back(checkpoint.token(given)) fails MergeError {
    reason: :bad_declaration,
    message: "mismatch: the token was given for other feeds, key, duplicates, version or rules",
  }
}

fn is_called_damaged(token: Str) -> Bool {
  _ = read_back(token) catch e {
    return e == MergeError { reason: :bad_declaration, message: "the token is damaged" }
  }

  false
}

test "a token that's cut short, added to or changed anywhere is refused as damaged" {
  // Base64 has three ways to end, depending on the size.
  key = List.filled(each(6, 7, 8), u8(3))
  (blank_count, unseen): (Int, FieldBits) = each((0, []), (1, []), (0, [1]))
  checkpoint = Checkpoint { sent_count: 5, used_counts: [3, 2], key, blank_count, unseen }
  token = checkpoint.token(two_feeds.fingerprint())
  for at in 0..token.size {
    expect is_called_damaged(token[..at]) and is_called_damaged(token[at + 1..])
  }

  for code in 0..128 {
    other = "{Char(u8(code))}"
    expect is_called_damaged(token + other)
    for at in 0..token.size {
      changed = "{token[..at]}{other}{token[at + 1..]}"
      expect is_called_damaged(changed) == (changed != token)
    }
  }
}

test "the largest counts and the longest key fit in a token that may be given back" {
  used_counts = List.filled(plan.max_feeds, Int.max_value())
  key = List.filled(plan.max_record_limit + 32 * 8, u8(255))
  most = Int.max_value()

  // A declaration has fewer fields than bytes.
  unseen = List.filled((64 << 10) / 64, u64.max_value())
  token =
    Checkpoint { sent_count: most, used_counts, key, blank_count: most, unseen }.token([255; 32])
  expect token.size <= max_token_bytes
}
