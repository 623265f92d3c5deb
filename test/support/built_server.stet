// Starts and stops the built server for the scripts in test/. Each runs in an empty folder, with
// the program's path in PROGRAM and a free port in PORT.
import exec
import net
import settings

// Runs `work` once the server is listening, and then checks that the server stops cleanly.
pub fn with_server<E>(environment: List<exec.EnvVar> = [], work: fn(net.Port) fails E) {
  program = Env.get("PROGRAM") else panic("PROGRAM isn't set")
  port = settings.port("PORT") else panic("PORT isn't set")
  command = exec.any_program(program, ["--listen", "127.0.0.1:{port}"])
  options = exec.Start { output: :pipe, error: :inherit, settings: environment }
  :started(server) = exec.start(command, options) else panic("the server didn't start")
  if Exec.stream(server, :output)?.next() is none { panic("the server didn't start") }

  work(port)
  if exec.stop(server, :term, 10s) is not :exited(0) { panic("the server didn't stop cleanly") }
}
