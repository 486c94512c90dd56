// Runs the built broker on real sockets. PROGRAM is its path, and PORT is a free port.
import exec
import net
import settings

const token: Literal = "0123456789abcdef0123456789abcdef"

fn main() {
  program = Env.get("PROGRAM") else panic("PROGRAM isn't set")
  port = settings.port("PORT") else panic("PORT isn't set")
  command = exec.any_program(program, ["--listen", "127.0.0.1:{port}"])
  start = exec.Start {
    output: :pipe,
    error: :inherit,
    settings: [exec.EnvVar { name: "HOST_TOKENS", value: "ann:{token}" }],
  }

  :started(server) = exec.start(command, start) else panic("the broker didn't start")
  if Exec.stream(server, :output)?.next() is none { panic("the broker didn't start") }

  host = net.connect("127.0.0.1", port)
  host.add("HOST {token}\n".bytes)
  if (host.next() else []) != "OK ann\n" { panic("the host wasn't signed in") }

  if exec.stop(server, :term, 10s) is not :exited(0) { panic("the broker didn't stop cleanly") }
}
