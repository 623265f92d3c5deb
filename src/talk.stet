// Handles one connection, which carries one merge.
import net
import tasks
import server/listener
import ./first_line
import ./inbox { Inbox }
import ./output { Output }
import ./plan { Plan }
import ./session
import ./wire { MergeError }

const output_batch_bytes = 64 << 10
const read_bytes = 64 << 10

// A caller may send all that it has been asked for before it reads anything. So the server keeps
// reading this much while it writes, or each would wait for the other.
const max_unread_bytes = 80 << 20

// That's room for every feed's allowance and its `end`, whatever the declaration, and however large
// the records turn out to be.
pub proof fn all_that_is_asked_for_fits(declaration: [u8], unread: Inbox) {
  claim if plan.parse(declaration) returns agreed {
    if unread.max_line_bytes == wire.max_line_bytes(agreed)
        and unread.line_count() <= agreed.feeds * (agreed.allowance + 1) {
      unread.size < max_unread_bytes
    }
  }

  inbox.size_depends_on_line_count(unread)
}

pub const options: listener.Options = listener.Options {
  shutdown_timeout: 4s,

  // A slow caller may still be sending for a stopped feed when the merge ends. Closing on it would
  // reset the connection before it has read which record was at fault. If it goes quiet and never
  // closes, the listener still gives its place to a new caller that needs it.
  close_wait: forever,
  files_per_connection: 0,
  memory_per_connection: 4 * plan.max_window_bytes,
  limits: tasks.Limits { cpu: :per_slice(10s), memory: 16 * plan.max_window_bytes },
}

pub fn handle_connection(edit connection: listener.Connection) {
  // No line is skipped, though a shutdown may cut off the last few.
  claim never uses Output.mark_sent except [send]

  // Nothing else is written among the lines. The listener's reads would only write what had been
  // given to its own `send`, which this rules out.
  claim never uses write_while_reading except [send]
  claim never uses Net.write except [
    write_while_reading,
    listener.Connection.read_line,
    listener.Connection.fill_buffer,
  ]

  // A write that fails may have stopped partway through a line, so nothing follows it.
  claim before send(_, _, _) { send never failed }
  claim if send failed _ { fails :aborted }

  connection.mark_idle()
  agreed = wire.parse_declaration(first_line.read_from(edit connection)) catch MergeError(e) {
    return refuse(connection, e)
  }

  var inbox = Inbox(wire.max_line_bytes(agreed)), output = Output()
  run_merge(edit connection, agreed, edit inbox, edit output) catch MergeError(e) {
    output.add(:error(e.reason, e.message))
  }

  send(connection, edit inbox, edit output)
}

// Says why there's to be no merge. Whatever else the caller sends meanwhile is never looked at.
fn refuse(connection: listener.Connection, problem: MergeError) {
  var ignored = Inbox(max_line_bytes: 0), output = Output()
  output.add(:error(problem.reason, problem.message))
  send(connection, edit ignored, edit output)
}

// Leaves the last of its lines in `output`.
fn run_merge(
  edit connection: listener.Connection,
  take agreed: Plan,
  edit inbox: Inbox,
  edit output: Output,
) {
  proved require output.lines.is_empty()

  move_input(edit connection, edit inbox)
  var conversation = session.start(agreed, edit output)
  loop {
    // This is what carries the session's claims from one step to a whole conversation.
    invariant conversation.has_told(output.lines)

    // A merge may go through many records without reading or writing, which would hold up others.
    if not tasks.yield_now() { fail listener.EndReason.draining }

    match conversation.advance(edit output) {
      :moved => {}
      :finished => return
      :waiting => {
        // The caller has to hear what's needed before the server waits for it.
        if not inbox.has_line() { send(connection, edit inbox, edit output) }
        conversation.receive(read_line(edit connection, edit inbox, output), edit output)
      }
    }

    if output.unsent.size >= output_batch_bytes { send(connection, edit inbox, edit output) }
  }
}

fn read_line(edit connection: listener.Connection, edit inbox: Inbox, _output: Output) -> List<u8> {
  // The server never waits for a line while it's keeping a request to itself.
  proved require _output.unsent.is_empty() or inbox.has_line()
  claim if (old inbox).has_line() { listener.Connection.fill_buffer never called }

  loop {
    if inbox.take_line() is some(line) { return line }

    connection.mark_idle()  // A merge may take hours, so a shutdown doesn't wait for it.
    connection.fill_buffer()
    move_input(edit connection, edit inbox)
  }
}

fn move_input(edit connection: listener.Connection, edit inbox: Inbox) {
  claim connection.buffered().is_empty()

  inbox.add(connection.buffered())
  connection.skip(connection.buffered_size())
}

fn send(connection: listener.Connection, edit inbox: Inbox, edit output: Output) {
  claim output.lines == old output.lines
  claim write_while_reading.calls.size <= 1
  claim if succeeds {
    output.unsent.is_empty() and any write_while_reading(to, _, bytes) returned _ {
      to.socket == connection.socket and bytes == old output.unsent
    }
  }

  write_while_reading(connection, edit inbox, output.unsent)
  output.mark_sent()
}

// Gives up only on a caller that has neither read nor sent anything for the idle timeout. The
// listener's own writes give up on one that isn't reading, even while it's still sending.
fn write_while_reading(connection: listener.Connection, edit inbox: Inbox, bytes: [u8]) {
  // Each write starts just where the socket has got to, and they go on until it has every byte.
  claim before net.write_counted(to, rest, _) {
    to == connection.socket and rest == bytes[taken_count()..]
  }

  claim if succeeds { taken_count() == bytes.size }
  claim never uses Net.write except [net.write_counted]

  (socket, patience) = (connection.socket, connection.idle_timeout)
  var written = 0
  while written < bytes.size {
    invariant written == taken_count()

    (has_heard, (outcome, count)) = tasks.race(
      () => read_ahead(socket, edit inbox),
      () => net.write_counted(socket, bytes[written..], patience),
    )

    written += count
    if outcome is not :sent and not has_heard { fail listener.EndReason.aborted }
  }
}

// How many bytes the socket has taken in the writes so far.
spec fn taken_count() -> Int { net.write_counted.calls.sum(call => call.result?.1 else 0) }

// Returns true once more input is in the inbox. If none can come, it waits to be canceled.
fn read_ahead(socket: net.ConnId, edit inbox: Inbox) -> Bool {
  var arrived = List<u8>()
  if inbox.size < max_unread_bytes and Net.read(socket, edit arrived, read_bytes) is :ok(_) {
    inbox.add(arrived)
    return true
  }

  _ = tasks.sleep(forever)
  false
}

// The listener calls this whenever a connection ends, unless handle_connection returned normally.
pub fn send_goodbye(socket: net.Conn, reason: listener.EndReason) {
  line: wire.Line = match reason {
    :full => :error(:busy, "the server is full, so try later")
    :idle => :error(:idle, "nothing arrived for too long, so send empty lines while you're busy")
    :draining => :error(:shutting_down, "the server is shutting down")
    :too_long => :error(:bad_line, "the line is too long")
    :closed => :error(:closed, "the input closed before every feed had ended")
    :stopped(_) | :aborted => return  // These may come partway through a line.
  }

  _ = Net.write(socket, line.text())
}
