// These tests play a caller that doesn't read while it writes, which a scene can't do. The network
// and the clock are simulated, and the server's sends wait once 64 KB is unread.
import fake_net
import server/fakes { FakeSignal }

// The default one would shut the server down after 100 s.
with fake_net, Signal = FakeSignal { at_ms: 1000h.ms() }

const port = 8090
const max_record_bytes = 40_000

type Caller { server: listener.Connection }

// Starts a server, declares a merge by id, and hands the connection to `play`.
fn with_caller(feeds: Int, allowance: Int, play: fn(edit Caller)) {
  tasks.cancel_when(
    () => {
      _ = tasks.sleep(1s)
      socket = net.connect("127.0.0.1", port)
      var caller = Caller { server: listener.wrap_outgoing(socket.id(), 10m) }
      caller.say(
        "merge \{\"feeds\":{feeds},\"key\":[\{\"field\":\"id\",\"ordering\":\"number\"}],"
          + "\"allowance\":{allowance},\"max_record_bytes\":{max_record_bytes}}"
      )
      expect caller.hear() == "ready"
      play(edit caller)
    },
    () => {
      _ = listener.serve(
        "127.0.0.1",
        port,
        options,
        _ => {},
        connection => handle_connection(edit connection),
        send_goodbye,
      )
    },
  )
}

fn Caller.say(edit self, line: Str) {
  @server.send("{line}\n")
  @server.flush()
}

fn Caller.send_record(edit self, feed: Int, id: Int, size: Int = max_record_bytes) {
  @say("record {feed} {"\{\"id\":{id}}".pad_end(size)}")
}

// Reads nothing for this many half minutes, but is never silent for longer than one of them.
fn Caller.dawdle(edit self, half_minutes: Int) {
  for _ in 0..half_minutes {
    _ = tasks.sleep(30s)
    @say("")
  }
}

// Returns the next line without its padding, or up to the first comma of its JSON.
fn Caller.hear(edit self) -> Text {
  line = @server.read_line(2 * max_record_bytes).utf8_lossy()
  if line.starts_with("ready ") { "ready" } else { line.cut(',').0.trim_end() }
}

test "a caller may wait for a slow shard while the output is backed up" {
  with_caller(1, 8, caller => {
    expect caller.hear() == "need 0 8"
    for id in 0..4 { caller.send_record(0, id) }
    caller.dawdle(3)
    caller.say("end 0")

    for id in 0..4 { expect caller.hear() == "record 0 \{\"id\":{id}}" }
    expect caller.hear() == `done {"accepted":4`
  })
}

test "a slow caller gets the last lines, however long it takes to come to them" {
  with_caller(1, 8, caller => {
    expect caller.hear() == "need 0 8"
    for id in [2, 1] { caller.send_record(0, id, size: 10) }
    caller.dawdle(20)

    expect caller.hear() == `record 0 {"id":2}`
    expect caller.hear() == `stopped 0 {"record":2`
    expect caller.hear() == `incomplete {"accepted":1`
  })
}
