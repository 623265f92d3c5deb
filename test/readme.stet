// Runs README.md's examples as they're shown, apart from the port. It needs bash and python3.
import exec
import io
import net
import ./support/built_server { with_server }

const readme: Str = embed "../README.md"

data Block { language: Text, body: Text }

fn code_blocks(port: net.Port) -> List<Block> {
  var blocks = List<Block>()
  for i, piece in readme.replace("7400", "{port}").split_text("```").list() {
    if i % 2 == 1 and piece.cut('\n') is (language, some(body)) {
      blocks.push(Block { language, body })
    }
  }

  blocks
}

fn check_output(commands: Str, shown: Str) {
  bash = exec.any_program("bash", ["-ec", "exec 2>&1\n{commands}"])
  if exec.output(bash, timeout: 60s) != shown { panic("an example's output isn't as shown") }
}

// In a transcript, the caller's lines begin with "> ", and the server's with "< ".
fn side_of(transcript: Str, prefix: Str) -> Text {
  transcript.lines().filter_map(line => line.strip_prefix(prefix)).map(line => "{line}\n").join("")
}

fn main() {
  with_server(port => {
    blocks = code_blocks(port)
    for i, block in blocks {
      if block.language == "python" {
        io.save("merge.py", block.body)
      } else if block.language == "bash" {
        check_output(block.body, blocks[i + 1].body)
      } else if block.body.starts_with("> ") {
        sent = side_of(block.body, "> ")
        commands = "exec 3<>/dev/tcp/127.0.0.1/{port}\ncat >&3 <<'END'\n{sent}END\ncat <&3"
        check_output(commands, side_of(block.body, "< "))
      }
    }
  })
}
