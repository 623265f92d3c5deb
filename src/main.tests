// These tests run the real main on a simulated network and clock, so a wait takes no time and a
// race can be repeated.
import server/scenarios { checkpoint, send_sigterm, write_bytes }

fn with_server(scenario: fn()) {
  scenarios.run(main, settings: ["--listen", "127.0.0.1:8090"], scenario)
}

// Sends lines on the named connection, and returns the lines that arrive within a second. If the
// server closes the connection, the last of them is "(closed)".
fn send(connection: Str, lines: [Str]) -> List<Text> {
  reply = write_bytes(connection, lines.map(line => "{line}\n").join(""), 1s)
  text = reply.bytes().utf8_lossy() + if reply.is_closed() { "(closed)" } else { "" }
  text.lines().map(line => "{line}")
}

const two_feeds = `merge {"feeds":2,"key":[{"field":"id","ordering":"number"}],"allowance":2}`

test "a declaration is answered with the allowance" with scenarios {
  with_server(() => {
    expect send("a", [two_feeds]) == [`ready {"allowance":2}`, "(closed)"]
  })
}

test "a bad first line is explained, and closes the connection" with scenarios {
  with_server(() => {
    expect send("a", ["hello"]) == [
      `error {"reason":"bad_line","message":"the first line has to be: merge DECLARATION"}`,
      "(closed)",
    ]
    expect send("b", [two_feeds.replace(`"feeds":2`, `"feeds":0`)])
      == [`error {"reason":"bad_declaration","message":"\"feeds\": must be 1 to 4096"}`, "(closed)"]
    expect send("c", ["merge " + " ".repeat(70_000)])
      == [`error {"reason":"bad_line","message":"the line is too long"}`, "(closed)"]
  })
}
