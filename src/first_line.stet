// Reads a caller's first line, which may have 64 KiB apart from its token.
import json
import server/listener
import ./checkpoint

const max_bytes = 64 << 10

// What resuming adds to a declaration, apart from the token itself. It isn't counted either.
const resume_field_bytes = `,"resume":""`.size

// There are two reads, so that a line with no token is refused as soon as it's too long, without
// waiting for the megabytes that a token may take. A read that's `:too_long` consumes nothing.
pub fn read_from(edit connection: listener.Connection) -> List<u8> {
  limit = max_bytes + resume_field_bytes
  line = connection.read_line(limit) catch :too_long {
    if not may_name_resume(connection.buffered()) { fail listener.EndReason.too_long }
    connection.read_line(limit + checkpoint.max_token_bytes)
  }

  if not fits(line) { fail listener.EndReason.too_long }
  line
}

// Only a line that's over the limit is parsed to find its token.
fn fits(line: [u8]) -> Bool {
  line.size <= max_bytes
    or (token_size(line) is some(size) and line.size - resume_field_bytes - size <= max_bytes)
}

fn token_size(line: [u8]) -> Int? {
  fields = try json.parse_object(try line.strip_prefix("merge "))
  fields.at("resume").as_text()?.size
}

// Whether the start of a line could have that field's name, which JSON may spell with escapes.
fn may_name_resume(start: [u8]) -> Bool { start.contains(`"resume"`) or start.contains(`\u`) }
