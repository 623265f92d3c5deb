// Takes the largest tokens from the built server, restarts it, and resumes from them.
import json
import net
import server/listener
import ./support/built_server { with_server }

// Each feed has two records, and the one checkpoint comes when all the first ones have been sent.
// `fields` are those of the declaration, and `unseen` has any that it names and no record has.
data Case { fields: Text, firsts: List<Text>, seconds: List<Text>, unseen: List<Text> = [] }

fn most_feeds() -> Case {
  Case {
    fields: `"feeds":4096,"key":[{"field":"id","ordering":"number"}],"max_record_bytes":256`,
    firsts: List.filled_by(4096, feed => "\{\"id\":{feed}}"),
    seconds: List.filled_by(4096, feed => "\{\"id\":{4096 + feed}}"),
  }
}

fn long_key(size: Int) -> Case {
  Case {
    fields: `"feeds":1,"key":[{"field":"id","ordering":"text"}],"max_record_bytes":1048576`,
    firsts: ["\{\"id\":\"{"a".repeat(size)}\"}"],
    seconds: ["\{\"id\":\"{"b".repeat(size)}\"}"],
  }
}

// The rules fill the declaration. Each record has a third of their fields.
fn most_rules() -> Case {
  names = List.filled_by(5448, i => i.to_radix(36, 3))
  thirds = List.filled_by(3, third => List.filled_by(1816, i => names[3 * i + third]))
  Case {
    fields: `"feeds":1,"key":[{"field":"id","ordering":"number"}],"duplicates":"combine","rules":`
      + "\{{members(names, `"max"`)}}",
    firsts: ["\{\"id\":1,{members(thirds[0], "0")}}"],
    seconds: ["\{\"id\":2,{members(thirds[1], "0")}}"],
    unseen: thirds[2],
  }
}

fn members(names: [Text], value: Str) -> Text { names.map(name => "\"{name}\":{value}").join(",") }

// Sends one line for each feed's record in each round, and returns the server's lines after
// `ready`, apart from requests.
fn merge(port: net.Port, fields: Str, rounds: [List<Text>]) -> List<Text> {
  socket = net.connect("127.0.0.1", port)
  var server = listener.wrap_outgoing(socket.id(), 30s)
  server.send("merge \{{fields}}\n")
  for records in rounds {
    for feed, text in records { server.send("record {feed} {text}\n") }
  }

  for feed in 0..rounds[0].size { server.send("end {feed}\n") }

  var lines = List<Text>()
  loop {
    line = server.read_line(4 << 20).utf8_lossy()
    if line.starts_with("error ") { panic("the merge failed") }
    if not line.starts_with("need ") { lines.push(line) }
    if line.starts_with("done ") or line.starts_with("incomplete ") { return lines }
  }
}

// What the checkpoint and the resumed merge's `ready` both say.
fn Case.counts(self) -> Text {
  "\"sent\":{@firsts.size},\"used\":[{@firsts.map(_ => "1").join(",")}]"
}

fn Case.take_token(self, port: net.Port) -> Text {
  lines = merge(port, "{@fields},\"checkpoint_every\":{@firsts.size}", [@firsts, @seconds])
  [line] = lines.filter(one => one.starts_with("checkpoint ")) else panic("not one checkpoint")
  if not line.starts_with("checkpoint \{{@counts()},") { panic("the wrong checkpoint") }
  json.parse(line.trim_prefix("checkpoint ")).at("token").text()
}

fn Case.check_resume(self, port: net.Port, token: Str) {
  lines = merge(port, "{@fields},\"resume\":\"{token}\"", [@seconds])
  if not lines[0].ends_with(",{@counts()}}") { panic("the wrong start") }

  total = 2 * @seconds.size
  records = List.filled_by(@seconds.size, feed => "record {feed} {@seconds[feed]}")
  totals = json.object().put("accepted", total).put("sent", total)
  summary = if @unseen.is_empty() {
    "done {totals.finish()}"
  } else {
    "incomplete {totals.ints("stopped", []).texts("unseen", @unseen).finish()}"
  }

  if lines[1..] != records + [summary] { panic("the wrong result") }

  Console.print("resumed from a token of {token.size} bytes")
}

fn main() {
  merges = [most_feeds(), most_rules(), long_key(1_000_000), long_key((1 << 20) - `{"id":""}`.size)]
  var tokens = List<Text>()
  with_server(port => for merged in merges { tokens.push(merged.take_token(port)) })
  with_server(port => for i, merged in merges { merged.check_resume(port, tokens[i]) })
}
