// Handles one connection, which carries one merge.
import net
import tasks
import server/listener
import ./inbox { Inbox }
import ./output { Output }
import ./plan
import ./session
import ./wire { MergeError }

const max_declaration_bytes = 64 << 10
const output_batch_bytes = 64 << 10

// A caller may send all that it has been asked for before it reads anything. So the server keeps
// reading this much while it writes, or each would wait for the other.
const max_unread_bytes = plan.max_window_bytes
  + (plan.max_window_records + plan.max_feeds) * (wire.max_prefix_bytes + "\r\n".size)

pub const options: listener.Options = listener.Options {
  shutdown_timeout: 4s,

  // A slow caller may still be sending for a stopped feed when the merge ends. Closing on it would
  // reset the connection before it has read which record was at fault. If it goes quiet and never
  // closes, the listener still gives its place to a new caller that needs it.
  close_wait: forever,
  files_per_connection: 0,
  memory_per_connection: 4 * plan.max_window_bytes,
  limits: tasks.Limits { cpu: :per_slice(10s), memory: 16 * plan.max_window_bytes },
}

pub fn handle_connection(edit connection: listener.Connection) {
  // No line is dropped unsent.
  claim never uses Output.mark_sent except [send]

  var output = Output()
  run_merge(edit connection, edit output) catch MergeError(e) {
    output.add(:error(e.reason, e.message))
  }

  send(edit connection, edit output)
}

// Leaves the last of its lines in `output`.
fn run_merge(edit connection: listener.Connection, edit output: Output) {
  proved require output.lines.is_empty()

  connection.mark_idle()
  agreed = wire.parse_declaration(connection.read_line(max_declaration_bytes))
  var inbox = Inbox(wire.max_line_bytes(agreed))
  var conversation = session.start(agreed, edit output)
  loop {
    // This is what carries the session's claims from one step to a whole conversation.
    invariant conversation.has_told(output.lines)

    // A merge may go through many records without reading or writing, which would hold up others.
    if not tasks.yield_now() { fail listener.EndReason.draining }

    match conversation.advance(edit output) {
      :moved => {}
      :finished => return
      :waiting => {
        // The caller has to hear what's needed before the server waits for it.
        if not inbox.has_line() { send(edit connection, edit output) }
        conversation.receive(read_line(edit connection, edit inbox, output), edit output)
      }
    }

    if output.unsent.size >= output_batch_bytes { send(edit connection, edit output) }
  }
}

fn read_line(edit connection: listener.Connection, edit inbox: Inbox, _output: Output) -> List<u8> {
  // The server never waits for a line while it's keeping a request to itself.
  proved require _output.unsent.is_empty() or inbox.has_line()

  loop {
    inbox.add(connection.buffered())
    connection.skip(connection.buffered_size())
    if inbox.take_line() is some(line) { return line }

    connection.mark_idle()  // A merge may take hours, so a shutdown doesn't wait for it.
    connection.fill_buffer()
  }
}

fn send(edit connection: listener.Connection, edit output: Output) {
  claim output.lines == old output.lines
  claim if succeeds {
    output.unsent.is_empty()
      and ((old output.unsent).is_empty()
        or any listener.Connection.send_while_reading(_, bytes, _) returned _ {
          bytes == old output.unsent
        })
  }

  if output.unsent.is_empty() { return }
  connection.send_while_reading(output.unsent, max_unread_bytes)
  output.mark_sent()
}

// The listener calls this whenever a connection ends, unless handle_connection returned normally.
pub fn send_goodbye(socket: net.Conn, reason: listener.EndReason) {
  line: wire.Line = match reason {
    :full => :error(:busy, "the server is full, so try later")
    :idle => :error(:idle, "nothing arrived for too long")
    :draining => :error(:shutting_down, "the server is shutting down")
    :too_long => :error(:bad_line, "the line is too long")
    :closed => :error(:closed, "the input closed before every feed had ended")
    :stopped(_) | :aborted => return  // These may come partway through a line.
  }

  _ = Net.write(socket, line.text())
}
