// These tests run the real main on a simulated network and clock, so a wait takes no time and a
// race can be repeated.
import tasks
import server/scenarios { checkpoint, send_sigterm, wait, write_bytes }
import ./caller { declaration, exchange, resuming, token_in, with_server }

const two_feeds = declaration(2, `,"allowance":2`)

const opening: List<Text> = [`ready {"allowance":2}`, "need 0 2", "need 1 2"]

test "the result streams back while the feeds are still arriving" with scenarios {
  with_server(() => {
    expect exchange("a", [two_feeds]) == opening
    expect exchange("a", [`record 0 {"id":1}`, `record 0 {"id":3}`]) == []
    expect exchange("a", [`record 1 {"id":2}`]) == [`record 0 {"id":1}`, `record 1 {"id":2}`]
    expect exchange("a", [`record 1 {"id":4}`]) == [`record 0 {"id":3}`, "need 0 2"]
    expect exchange("a", ["end 0", "end 1"])
      == [`record 1 {"id":4}`, "need 1 2", `done {"accepted":4,"sent":4}`, "(closed)"]
  })
}

test "a request goes out even if half of a line has arrived" with scenarios {
  with_server(() => {
    reply = write_bytes("a", "{two_feeds}\r\nrecord 0 \{", 1s)
    expect reply.bytes() == opening.join("\n") + "\n"
    expect exchange("a", ["}\r", "end 1\r"]) == ["record 0 \{}"]
  })
}

test "callers who merge at the same time each get their own records" with scenarios {
  with_server(() => {
    replies = simulate(only: [], () => tasks.map_index(3, i => {
      exchange("caller-{i}", [two_feeds, "record 1 \{\"id\":{i}}"])
        + exchange("caller-{i}", ["end 1", "end 0"])
    }))

    for i, reply in replies {
      expect reply
        == opening + ["record 1 \{\"id\":{i}}", `done {"accepted":1,"sent":1}`, "(closed)"]
    }
  })
}

test "a record that's too large stops only its feed" with scenarios {
  with_server(() => {
    largest = `{"id":1}`.pad_end(65_536)
    too_large = largest + " ".repeat(each(1, 3, 4, 200_000))
    reply = exchange("a", [two_feeds, "record 0 {too_large}", "record 0001 {largest}", "end 1"])
    expect reply[3].starts_with(`stopped 0 {"record":1,"reason":"too_large"`)
    expect reply[4..]
      == ["record 1 {largest}", `incomplete {"accepted":1,"sent":1,"stopped":[0]}`, "(closed)"]
  })
}

test "a record that's too large is quoted as far as any other, however low the limit"
    with scenarios {
  with_server(() => {
    size = each(100, 1024, 1025, 1028, 5000)
    reply = exchange("a", [declaration(2, `,"max_record_bytes":8`), "record 0 " + "x".repeat(size)])
    expect reply[3].ends_with("\"text\":\"{"x".repeat(min(size, 1024))}\"}")
  })
}

test "an error comes after the output so far" with scenarios {
  with_server(() => {
    expect exchange("a", [two_feeds, "end 1", "record 0 \{}", "record 1 \{}", "end 0"])
      == opening + [
        "record 0 \{}",
        `error {"reason":"not_allowed","message":"feed 1 has already ended"}`,
        "(closed)",
      ]
  })
}

test "a line that follows the merge's end is never looked at" with scenarios {
  with_server(() => {
    expect exchange("a", [declaration(1), `record 0 {"id":1}`, "end 0", `record 0 {"id":2}`])[2..]
      == [`record 0 {"id":1}`, `done {"accepted":1,"sent":1}`, "(closed)"]
  })
}

test "a silent caller is dropped, but empty lines keep a merge open" with scenarios {
  with_server(() => {
    expect exchange("a", [two_feeds]) == opening
    for _ in 0..3 {
      wait(45s)
      expect exchange("a", [""]) == []
    }

    wait(61s)
    expect exchange("a", []) == [
      `error {"reason":"idle","message":"nothing arrived for too long, so send empty lines while you're busy"}`,
      "(closed)",
    ]
  })
}

test "a shutdown tells a caller that its merge is unfinished" with scenarios {
  with_server(() => {
    expect exchange("a", [two_feeds, `record 0 {"id":1}`]) == opening
    since = checkpoint()
    send_sigterm()
    expect since.exit_codes() == [0]
    expect exchange("a", [])
      == [`error {"reason":"shutting_down","message":"the server is shutting down"}`, "(closed)"]
  })
}

test "a bad first line is explained, and closes the connection" with scenarios {
  with_server(() => {
    expect exchange("a", each(["hello"], ["", two_feeds])) == [
      `error {"reason":"bad_line","message":"the first line has to be: merge DECLARATION"}`,
      "(closed)",
    ]
    expect exchange("b", [declaration(0)])
      == [`error {"reason":"bad_declaration","message":"\"feeds\": must be 1 to 4096"}`, "(closed)"]
    expect exchange("c", ["merge " + " ".repeat(70_000)])
      == [`error {"reason":"bad_line","message":"the line is too long"}`, "(closed)"]
  })
}

// It has a record that's too large, one that's out of order, and both line endings.
const eventful_lines: List<Text> = [
  declaration(3, `,"allowance":2,"max_record_bytes":8`),
  `record 0 {"id":1}`,
  "record 0 \{\"id\":3}\r",
  `record 1 {"id":2}`,
  `record 2 {"id":1,"padding":"end 0"}`,
  "",
  `record 1 {"id":1}`,
  "end 0\r",
]

const eventful_replies: List<Text> = [
  `ready {"allowance":2}`,
  "need 0 2",
  "need 1 2",
  "need 2 2",
  `stopped 2 {"record":1,"reason":"too_large","message":"it's over 8 bytes","text":"{\"id\":1,\"padding\":\"end 0\"}"}`,
  `record 0 {"id":1}`,
  `record 1 {"id":2}`,
  `stopped 1 {"record":2,"reason":"out_of_order","message":"it sorts before record 1","text":"{\"id\":1}"}`,
  `record 0 {"id":3}`,
  "need 0 2",
  `incomplete {"accepted":3,"sent":3,"stopped":[1,2]}`,
]

test "the replies are the same wherever the input is split" (cuts: [u8; 3]) with scenarios {
  input = eventful_lines.join("\n") + "\n"
  ends = cuts.map(cut => Int(cut) % input.size).sorted() + [input.size]
  with_server(() => {
    var heard = "", start = 0
    for end in ends {
      heard.add(write_bytes("a", input[start..end], 1s).bytes().utf8_lossy())
      start = end
    }

    expect heard == eventful_replies.join("\n") + "\n"
  })
}

const by_text =
  `merge {"feeds":1,"key":[{"field":"id","ordering":"text"}],"max_record_bytes":100000`

const too_long: List<Text> = [
  `error {"reason":"bad_line","message":"the line is too long"}`,
  "(closed)",
]

// Starts a merge whose first key has this many bytes, and returns the token for that key.
fn token_for_key_of(size: Int) -> Text {
  reply = exchange("first", [
    by_text + `,"checkpoint_every":1}`,
    "record 0 \{\"id\":\"{"a".repeat(size)}\"}",
    `record 0 {"id":"b"}`,
  ])
  token_in(reply[3]) else panic("no checkpoint")
}

test "several callers can resume from one token at once, while its merge is still running"
    with scenarios {
  with_server(() => {
    first_line = by_text + resuming(token_for_key_of(1)) + "}"
    replies = simulate(only: [], () => tasks.map_index(3, i => {
      exchange("caller-{i}", [first_line, "record 0 \{\"id\":\"b{i}\"}"])
        + exchange("caller-{i}", ["end 0"])
    }))

    for i, reply in replies {
      expect reply == [
        `ready {"allowance":64,"sent":1,"used":[1]}`,
        "need 0 64",
        "record 0 \{\"id\":\"b{i}\"}",
        `done {"accepted":2,"sent":2}`,
        "(closed)",
      ]
    }
  })
}

test "a declaration may have 64 KiB, and any token besides" with scenarios {
  with_server(() => {
    resume = each("", resuming(token_for_key_of(each(1, 90_000))))
    largest = by_text.pad_end(65_535)
    expect exchange("a", ["{largest}{resume}}"])[0].starts_with("ready ")
    expect exchange("b", ["{largest} {resume}}"]) == too_long
  })
}

test "a long token is read as any other is" with scenarios {
  with_server(() => {
    token = token_for_key_of(90_000)
    expect exchange("a", [by_text + `,"r\u0065sume":"` + token + `"}`])[0].starts_with("ready ")
    expect exchange("b", [by_text + resuming(token[1..]) + "}"])
      == [`error {"reason":"bad_declaration","message":"the token is damaged"}`, "(closed)"]
  })
}

test "a first line that can't fit is refused before it ends" with scenarios {
  with_server(() => {
    start = each(by_text.pad_end(70_000), by_text + `,"resume":"` + "A".repeat(3 << 20))
    expect write_bytes("a", start, 1s).bytes() == too_long[0] + "\n"
  })
}
