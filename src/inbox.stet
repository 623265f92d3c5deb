// The caller's lines that have arrived, and haven't been dealt with yet.

// Roughly the memory that a line takes apart from its bytes.
const line_overhead = 64

// Of a line that's over `max_line_bytes`, it keeps just enough to show that. So what it holds
// depends on how many lines the caller sends, and not on how long they are.
pub type Inbox {
  pub readonly max_line_bytes: Size,
  lines: Deque<List<u8>> = Deque(),
  partial: List<u8> = [],      // the start of a line whose LF hasn't arrived
  pub readonly size: Int = 0,  // roughly the memory that the whole lines take
}
  claim @partial.size <= @max_line_bytes + 2
  claim every line in @lines.items() { line.size <= @max_line_bytes + 2 }
  claim @size == @lines.items().sum(line => line.size + line_overhead)

pub spec fn Inbox.line_count(self) -> Int { @lines.size }

pub proof fn size_depends_on_line_count(inbox: Inbox) {
  claim inbox.size <= inbox.line_count() * (inbox.max_line_bytes + 2 + line_overhead)
}

pub fn Inbox.new(max_line_bytes: Size) -> Inbox { Inbox { max_line_bytes } }

pub fn Inbox.has_line(self) -> Bool { not @lines.is_empty() }

pub fn Inbox.add(edit self, bytes: [u8]) {
  var rest = bytes
  loop {
    (piece, after) = rest.cut('\n')

    // A line that's cut short has to stay too long, even if it then ends with a CR.
    @partial.extend(piece.first_items(@max_line_bytes + 2 - @partial.size))
    rest = after else return

    line = copy (@partial.strip_suffix("\r") else @partial)
    @size += line.size + line_overhead
    @lines.push_back(line)
    @partial.clear()
  }
}

// Returns the next whole line, without its LF or CR LF.
pub fn Inbox.take_line(edit self) -> List<u8>? {
  claim (result is not none) == (old self).has_line()

  line = try @lines.pop_front()
  @size -= line.size + line_overhead
  line
}
