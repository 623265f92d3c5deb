// Handles one connection, which carries one merge.
import net
import server/listener
import ./wire

const max_declaration_bytes = 64 << 10

pub const options: listener.Options = listener.Options {
  shutdown_timeout: 4s,
  files_per_connection: 0,
}

pub fn handle_connection(edit connection: listener.Connection) {
  connection.mark_idle()
  line = connection.read_line(max_declaration_bytes)
  plan = wire.parse_declaration(line) catch e {
    return connection.send(wire.error_line(e.reason, e.message))
  }

  connection.send(wire.ready_line(plan))
}

// The listener calls this whenever a connection ends, unless handle_connection returned normally.
pub fn send_goodbye(socket: net.Conn, reason: listener.EndReason) {
  line = match reason {
    :full => wire.error_line(:busy, "the server is full, so try later")
    :idle => wire.error_line(:idle, "nothing arrived for too long")
    :draining => wire.error_line(:shutting_down, "the server is shutting down")
    :too_long => wire.error_line(:bad_line, "the line is too long")
    :closed => wire.error_line(:closed, "the input closed before every feed had ended")
    :stopped(_) | :aborted => return  // These may come partway through a line.
  }

  _ = Net.write(socket, line)
}
