// These tests play a caller that doesn't read while it writes, which a scene can't do. The network
// and the clock are simulated, and the server's sends wait once 64 KB is unread.
import fake_net
import server/fakes { FakeSignal }
import ./caller { declaration, whole_number }

// The default one would shut the server down after 100 s.
with fake_net, Signal = FakeSignal { at_ms: 1000h.ms() }

const port = 8090
const max_record_bytes = 40_000

type Caller { server: listener.Connection }

// Starts a server, declares a merge by id, and hands the connection to `play`.
fn with_caller(feeds: Int, allowance: Int, play: fn(edit Caller)) {
  tasks.cancel_when(
    () => {
      _ = tasks.sleep(1s)
      socket = net.connect("127.0.0.1", port)
      var caller = Caller { server: listener.wrap_outgoing(socket.id(), 10m) }
      caller.say(
        declaration(feeds, ",\"allowance\":{allowance},\"max_record_bytes\":{max_record_bytes}")
      )
      expect caller.hear() == "ready"
      play(edit caller)
    },
    () => {
      _ = listener.serve(
        "127.0.0.1",
        port,
        options,
        _ => {},
        connection => handle_connection(edit connection),
        send_goodbye,
      )
      _ = tasks.sleep(forever)  // The caller may go on reading after a shutdown.
    },
  )
}

fn Caller.say(edit self, line: Str) {
  @server.send("{line}\n")
  @server.flush()
}

fn Caller.send_record(edit self, feed: Int, id: Int, size: Int = max_record_bytes) {
  @say("record {feed} {"\{\"id\":{id}}".pad_end(size)}")
}

// Reads nothing for this many half minutes, but is never silent for longer than one of them.
fn Caller.dawdle(edit self, half_minutes: Int) {
  for _ in 0..half_minutes {
    _ = tasks.sleep(30s)
    @say("")
  }
}

// Returns the next line without its padding, or up to the first comma of its JSON.
fn Caller.hear(edit self) -> Text {
  line = @server.read_line(2 * max_record_bytes).utf8_lossy()
  if line.starts_with("ready ") { "ready" } else { line.cut(',').0.trim_end() }
}

test "a caller may wait for a slow shard while the output is backed up" {
  with_caller(1, 8, caller => {
    expect caller.hear() == "need 0 8"
    for id in 0..4 { caller.send_record(0, id) }
    caller.dawdle(3)
    caller.say("end 0")

    for id in 0..4 { expect caller.hear() == "record 0 \{\"id\":{id}}" }
    expect caller.hear() == `done {"accepted":4`
  })
}

test "a slow caller gets the last lines, however long it takes to come to them" {
  with_caller(1, 8, caller => {
    expect caller.hear() == "need 0 8"
    for id in [2, 1] { caller.send_record(0, id, size: 10) }
    caller.dawdle(20)

    expect caller.hear() == `record 0 {"id":2}`
    expect caller.hear() == `stopped 0 {"record":2`
    expect caller.hear() == `incomplete {"accepted":1`
  })
}

type FeedNumber = Int where 0 <= it < 2
type Allowance = Int where 1 <= it <= 6
type Place = Int where 0 <= it < 16
type HalfMinutes = Int where 0 <= it <= 10

// A record, and how long the caller takes to come up with it.
data Slow { feed: FeedNumber, is_small: Bool, pause: HalfMinutes }

// The record at `oversized_at`, if there is one, is too large. A record's id is its place here.
data Pace { records: [Slow; 12], oversized_at: Place, reading_pauses: [HalfMinutes; 12] }

fn Pace.size_of(self, id: Int) -> Int {
  if id == @oversized_at { return 3 * max_record_bytes }
  if @records[id].is_small { 20 } else { max_record_bytes }
}

// Plays README.md's caller, which answers each request in full before it reads another line.
// Returns all but the requests.
fn Caller.merge(edit self, pace: Pace) -> List<Text> {
  var unsent = List.filled(2, Deque<Int>()), heard = List<Text>()
  for id, slow in pace.records { unsent[slow.feed].push_back(id) }

  loop {
    @dawdle(pace.reading_pauses.get(heard.size) else 0)
    line = @hear()
    ["need", feed_text, count_text] = line.words().list() else {
      heard.push(line)
      if line.starts_with("record ") or line.starts_with("stopped ") { continue }
      return heard
    }

    feed = whole_number(feed_text)
    for _ in 0..whole_number(count_text) {
      id = unsent[feed].pop_front() else {
        @say("end {feed}")
        break
      }

      @dawdle(pace.records[id].pause)
      @send_record(feed, id, pace.size_of(id))
    }
  }
}

test "a caller that's never silent for a minute gets its whole result, at any pace" (
  allowance: Allowance,
  pace: Pace,
) {
  var merged = List<Text>(), stops = Map<Int, Text>(), counts = [0, 0]
  for id, slow in pace.records {
    if stops.has(slow.feed) { continue }
    counts[slow.feed] += 1
    if id == pace.oversized_at {
      stops[slow.feed] = "stopped {slow.feed} \{\"record\":{counts[slow.feed]}"
    } else {
      merged.push("record {slow.feed} \{\"id\":{id}}")
    }
  }

  with_caller(2, allowance, caller => {
    heard = caller.merge(pace)
    expect heard.filter(line => line.starts_with("record ")) == merged
    expect heard.filter(line => line.starts_with("stopped ")).sorted() == stops.values().sorted()
    expect heard.last()
      == "{if stops.is_empty() { "done" } else { "incomplete" }} \{\"accepted\":{merged.size}"
  })
}

test "a caller that neither reads nor sends is dropped after a minute" {
  with_caller(1, 8, caller => {
    for id in 0..4 { caller.send_record(0, id) }
    _ = tasks.sleep(59s)
    caller.say("")
    _ = tasks.sleep(61s)
    expect caller.say("") fails :aborted
  })
}

// Answers a request for 64 small records, and takes 1.2 s over each one that comes back.
fn Caller.read_steadily(edit self, sends_empty_lines: Bool) {
  expect @hear() == "need 0 64"
  for id in 0..64 { @send_record(0, id, size: 10) }
  for id in 0..64 {
    expect @hear() == "record 0 \{\"id\":{id}}"
    _ = tasks.sleep(1.2s)
    if sends_empty_lines { @say("") }
  }

  expect @hear() == "need 0 64"
}

test "a caller that only reads may be dropped, and is told to send empty lines" {
  with_caller(1, 64, caller => {
    caller.read_steadily(sends_empty_lines: false)
    expect caller.server.read_line(1024).utf8_lossy()
      == `error {"reason":"idle","message":"nothing arrived for too long, so send empty lines while you're busy"}`
  })
}

test "a caller that reads as slowly, but sends empty lines, isn't dropped" {
  with_caller(1, 64, caller => {
    caller.read_steadily(sends_empty_lines: true)
    caller.say("end 0")
    expect caller.hear() == `done {"accepted":64`
  })
}

test "a caller that closes its sending side still gets the output that's backed up" {
  with_caller(1, 8, caller => {
    expect caller.hear() == "need 0 8"
    for id in 0..4 { caller.send_record(0, id) }
    caller.say("end 0")
    Net.shutdown(caller.server.socket)

    for id in 0..4 {
      _ = tasks.sleep(20s)
      expect caller.hear() == "record 0 \{\"id\":{id}}"
    }

    expect caller.hear() == `done {"accepted":4`
  })
}

test "a last line that lacks its LF is ignored" {
  with_caller(1, 64, caller => {
    caller.server.send("record 0 \{\"id\":1}\nend 0")
    caller.server.flush()
    Net.shutdown(caller.server.socket)

    expect caller.hear() == "need 0 64"
    expect caller.hear() == `record 0 {"id":1}`
    expect caller.server.read_line(1024).utf8_lossy()
      == `error {"reason":"closed","message":"the input closed before every feed had ended"}`
  })
}

// Sends four large records in which no two stretches are alike, and returns all that should follow.
fn Caller.send_counting_records(edit self) -> Text {
  var expected = "need 0 8\n"
  for id in 0..4 {
    numbers = List.filled_by(5000, i => "{5000 * id + i}").join(",")
    line = "record 0 \{\"id\":{id},\"numbers\":[{numbers}]}"
    @say(line)
    expected.add("{line}\n")
  }

  @say("end 0")
  expected + `done {"accepted":4,"sent":4}` + "\n"
}

// How much a caller reads at once, and whether it then sends an empty line, which interrupts the
// server's write.
data Sip { size: u16, interrupts: Bool }

test "lines arrive whole, once each and in order, however the writes are interrupted" (
  sips: [Sip; 12],
) {
  with_caller(1, 8, caller => {
    expected = caller.send_counting_records()
    var heard = List<u8>()
    for sip in sips {
      heard.extend(caller.server.read_exact(min(Int(sip.size) / 4, expected.size - heard.size)))
      _ = tasks.sleep(4s)
      if sip.interrupts { caller.say("") }
    }

    heard.extend(caller.server.read_exact(expected.size - heard.size))
    expect heard == expected.bytes
    expect caller.server.read_some(1) fails :closed
  })
}

test "a shutdown adds nothing to a line that's partly written"
    with Signal = FakeSignal { at_ms: 10s.ms() } {
  with_caller(1, 8, caller => {
    expected = caller.send_counting_records()
    var heard = caller.server.read_exact(1000)

    // The write is cut off at 13.4 s, and the server then has 0.6 s for a last message.
    _ = tasks.sleep(each(12.5s, 20s))
    loop {
      heard.extend(caller.server.read_some(1000) catch _ { break })
    }

    expect expected.starts_with(heard) and heard.size < expected.size
  })
}
