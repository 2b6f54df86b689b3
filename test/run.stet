// Runs the built server on real sockets.
import exec
import net
import settings

fn main() {
  program = Env.get("PROGRAM") else panic("PROGRAM isn't set")
  port = settings.port("PORT") else panic("PORT isn't set")
  command = exec.any_program(program, ["--listen", "127.0.0.1:{port}"])
  :started(server) = exec.start(command, exec.Start {
    settings: [exec.EnvVar { name: "EMPLOYER_TOKENS", value: "acme:0123456789abcdef" }],
    output: :pipe,
    error: :inherit,
  }) else panic("the server didn't start")

  if Exec.stream(server, :output)?.next() is none { panic("the server didn't start") }

  client = net.connect("127.0.0.1", port)
  client.add("subscribe skills=sql\n".bytes)
  if (client.next() else []).utf8_lossy() != "subscribed\n" { panic("not subscribed") }

  if exec.stop(server, :term, 10s) is not :exited(0) { panic("the server didn't stop cleanly") }
}
