// Runs the built server over real sockets, at the largest sizes that it allows.
import net
import tasks
import server/listener
import ./support/built_server { with_server }

// Feed F has the ids F, F + feeds, F + 2 * feeds and so on, so the output's ids count up from 0.
// Before each of those records there are `gap` blanks of the same size.
data Load { feeds: Int, records_per_feed: Int, record_bytes: Int, allowance: Int, gap: Int = 0 }

fn Load.declaration(self) -> Text {
  "merge \{\"feeds\":{@feeds},\"key\":[\{\"field\":\"id\",\"ordering\":\"number\"}],"
    + "\"allowance\":{@allowance},\"max_record_bytes\":{@record_bytes}}\n"
}

fn Load.record(self, id: Int) -> Text {
  start = "\{\"id\":{id},\"padding\":\""
  "{start}{"x".repeat(@record_bytes - start.size - 2)}\"}"
}

// This caller answers each request in full before it reads another line, as the simplest one would.
fn check_merge(port: net.Port, load: Load) {
  socket = net.connect("127.0.0.1", port)
  var server = listener.wrap_outgoing(socket.id(), 30s)
  server.send(load.declaration())

  started = Clock.monotonic()
  var sent_counts = List.filled(load.feeds, 0), next_id = 0
  loop {
    line = server.read_line(2 << 20).utf8_lossy()
    (word, rest) = line.cut(' ')
    match word {
      "ready" => if rest != "\{\"allowance\":{load.allowance}}" { panic("the wrong allowance") }
      "need" => {
        feed = line.words().get(1)?.to_int() else panic("no feed")
        server.send(next_batch(load, feed, edit sent_counts[feed]))
      }
      "record" => {
        if line != "record {next_id % load.feeds} {load.record(next_id)}" {
          panic("the wrong record")
        }

        next_id += 1
      }
      else => {
        total = load.feeds * load.records_per_feed
        if next_id != total or line != "done \{\"accepted\":{total},\"sent\":{total}}" {
          panic("the merge ended badly")
        }

        return Console.print("{load}: {Clock.monotonic() - started}")
      }
    }
  }
}

fn next_batch(load: Load, feed: Int, edit sent_count: Int) -> Text {
  var batch = ""
  for _ in 0..load.allowance {
    index = sent_count / (load.gap + 1)
    if index == load.records_per_feed { return batch + "end {feed}\n" }

    is_blank = sent_count % (load.gap + 1) < load.gap
    text = if is_blank {
      " ".repeat(load.record_bytes)
    } else {
      load.record(index * load.feeds + feed)
    }

    batch.add("record {feed} {text}\n")
    sent_count += 1
  }

  batch
}

// The merge ends at the second record, while this slow caller is still answering its request.
fn check_slow_caller_hears_of_stop(port: net.Port) {
  socket = net.connect("127.0.0.1", port)
  var server = listener.wrap_outgoing(socket.id(), 30s)
  server.send(`merge {"feeds":1,"key":[{"field":"id","ordering":"number"}]}` + "\n")
  for id in [2, 1, 3, 4, 5] {
    if id == 3 { _ = tasks.sleep(3s) }
    server.send("record 0 \{\"id\":{id}}\n")
    _ = tasks.sleep(50ms)
  }

  words = List.filled_by(5, _ => "{server.read_line(1024).utf8_lossy().cut(' ').0}")
  if words.join(" ") != "ready need record stopped incomplete" { panic("the stop wasn't heard") }
}

// The output has filled the socket by the time that this caller gets to a record that's far larger
// than all of its allowance.
fn check_huge_record_is_named(port: net.Port) {
  load = Load { feeds: 1, records_per_feed: 30, record_bytes: 1 << 20, allowance: 32 }
  socket = net.connect("127.0.0.1", port)
  var server = listener.wrap_outgoing(socket.id(), 30s)
  server.send(load.declaration())
  for id in 0..30 { server.send("record 0 {load.record(id)}\n") }
  server.send("record 0 {"x".repeat(200 << 20)}\nend 0\n")

  words = List.filled_by(34, _ => "{server.read_line(2 << 20).utf8_lossy().cut(' ').0}")
  if words.join(" ") != "ready need {"record ".repeat(30)}stopped incomplete" {
    panic("the huge record wasn't named")
  }
}

fn check_all(port: net.Port) {
  // A dozen shards, and then the most feeds, with the most records and bytes that may be held.
  check_merge(port, Load { feeds: 12, records_per_feed: 100_000, record_bytes: 100, allowance: 64 })
  check_merge(port, Load { feeds: 4096, records_per_feed: 50, record_bytes: 512, allowance: 16 })

  // The largest records. The output fills the socket while the caller is still writing.
  check_merge(port, Load { feeds: 1, records_per_feed: 100, record_bytes: 1 << 20, allowance: 32 })

  // Whole allowances of blanks: the largest ones, and then on the most feeds.
  check_merge(port, Load {
    feeds: 1,
    records_per_feed: 2,
    record_bytes: 1 << 20,
    allowance: 32,
    gap: 70,
  })

  check_merge(port, Load {
    feeds: 4096,
    records_per_feed: 2,
    record_bytes: 512,
    allowance: 16,
    gap: 35,
  })

  _ = tasks.map_index(8, i => {
    check_merge(port, Load {
      feeds: 2 + i,
      records_per_feed: 2000,
      record_bytes: 40,
      allowance: 1 + i,
    })
  })

  check_slow_caller_hears_of_stop(port)
  check_huge_record_is_named(port)
}

fn main() { with_server(port => check_all(port)) }
