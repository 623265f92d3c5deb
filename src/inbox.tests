type Byte = letter | cr | lf
type Limit = Int where 0 <= it <= 4

fn bytes_of(drawn: [Byte]) -> List<u8> {
  drawn.map(byte => match byte {
    :letter => u8('x')
    :cr => u8('\r')
    :lf => u8('\n')
  })
}

test "lines are the same wherever the input is split, and a long one is cut but stays too long" (
  limit: Limit,
  pieces: List<List<Byte>>,
) {
  var inbox = Inbox(limit), taken = List<List<u8>>()
  for piece in pieces {
    inbox.add(bytes_of(piece))
    if inbox.take_line() is some(line) { taken.push(line) }
  }

  while inbox.take_line() is some(line) { taken.push(line) }
  expect inbox.size == 0

  input = pieces.flat_map(piece => bytes_of(piece))
  parts = input.split('\n').list()
  expect taken.size == parts.size - 1  // The last part has no LF.
  for i, line in taken {
    sent = parts[i].strip_suffix("\r") else parts[i]
    if sent.size <= limit {
      expect line == sent
    } else {
      expect sent.starts_with(line) and limit < line.size <= limit + 2
    }
  }
}
