import json

test "a token needs no escapes, and gives its checkpoint back" (
  checkpoint: Checkpoint,
  fingerprint: Fingerprint,
) {
  token = checkpoint.token(fingerprint)
  expect token.bytes.all(byte => ' ' <= byte <= '~') and json.quote(token) == "\"{token}\""
  expect from_token(token, fingerprint) == checkpoint
}

test "a token is refused as a mismatch under any other fingerprint" (
  checkpoint: Checkpoint,
  given: Fingerprint,
  other: Fingerprint,
) {
  if given == other { return }
  expect from_token(checkpoint.token(given), other) fails MergeError {
    reason: :bad_declaration,
    message: "mismatch: the token was given for other feeds, key, duplicates, version or rules",
  }
}

fn is_called_damaged(token: Str) -> Bool {
  _ = from_token(token, [7; 32]) catch e {
    return e == MergeError { reason: :bad_declaration, message: "the token is damaged" }
  }

  false
}

test "a token that's cut short, added to or changed anywhere is refused as damaged" {
  // Base64 has three ways to end, depending on the size.
  key = List.filled(each(6, 7, 8), u8(3))
  token = Checkpoint { sent_count: 5, used_counts: [3, 2], key }.token([7; 32])
  for at in 0..token.size {
    expect is_called_damaged(token[..at]) and is_called_damaged(token[at + 1..])
  }

  for code in 0..128 {
    other = "{Char(u8(code))}"
    expect is_called_damaged(token + other)
    for at in 0..token.size {
      changed = "{token[..at]}{other}{token[at + 1..]}"
      expect is_called_damaged(changed) == (changed != token)
    }
  }
}
