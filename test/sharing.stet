// Checks that a long stretch of combining lets another merge run, on a server with one core. Work
// takes no time in a scene, so only the real build can show this.
import exec
import net
import tasks
import server/listener
import ./support/built_server { with_server }

const duplicate_count = 400
const field_count = 2000

const id_key = `"key":[{"field":"id","ordering":"number"}]`

fn expect_lines(edit server: listener.Connection, words: [Str]) {
  for word in words {
    if not server.read_line(1 << 20).starts_with("{word} ") { panic("the wrong line") }
  }
}

// Feed 0 sends duplicates that are slow to add up, which the server holds while it waits on feed 1.
// Feed 2 is then stopped, and its `stopped` line shows that they have all been read.
fn send_duplicates(edit server: listener.Connection) {
  rules = List.filled_by(field_count, i => "\"f{i}\":\"sum\"").join(",")
  fields = List.filled_by(field_count, i => "\"f{i}\":1").join(",")
  server.send(
    "merge \{\"feeds\":3,{id_key},\"duplicates\":\"combine\",\"rules\":\{{rules}},"
      + "\"allowance\":{duplicate_count},\"max_record_bytes\":26000}\n"
  )

  server.send("record 0 \{{fields}}\n".repeat(duplicate_count) + "end 0\nrecord 2 bad\n")
  expect_lines(edit server, ["ready", "need", "need", "need", "stopped"])
}

// Whether a short merge that starts during a long one is over in half of its time.
fn short_merge_overtakes(port: net.Port) -> Bool {
  long_socket = net.connect("127.0.0.1", port)
  var long = listener.wrap_outgoing(long_socket.id(), 50s)
  send_duplicates(edit long)

  // This starts the combining, which neither reads nor writes until it's over.
  started = Clock.monotonic()
  long.send("end 1\n")
  long.flush()
  _ = tasks.sleep(20ms)

  short_socket = net.connect("127.0.0.1", port)
  var short = listener.wrap_outgoing(short_socket.id(), 50s)
  short.send("merge \{\"feeds\":1,{id_key}}\nrecord 0 \{\"id\":1}\nend 0\n")
  expect_lines(edit short, ["ready", "need", "record", "done"])
  short_time = Clock.monotonic() - started

  expect_lines(edit long, ["record", "incomplete"])
  long_time = Clock.monotonic() - started
  Console.print("the short merge took {short_time}, and the long one {long_time}")
  short_time * 2 < long_time
}

fn main() {
  one_core = exec.EnvVar { name: "STET_CORES", value: "1" }
  with_server([one_core], port => {
    // A busy machine may delay one try. A server that makes it wait for the long merge delays them
    // all.
    var tries = 1
    while not short_merge_overtakes(port) {
      if tries == 5 { panic("the short merge was held up") }
      tries += 1
    }
  })
}
