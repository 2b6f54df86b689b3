// Starts the built server, and talks to it on real sockets.
import exec
import net
import settings
import server/listener

pub const token: Literal = "0123456789abcdef"  // This is acme's. The others add their name to it.

pub const other_employers: [Literal] = [
  "a", "b", "c", "d", "e", "f", "g", "h", "i", "j", "k", "l", "m", "n", "o", "p", "q", "r", "s",
  "t", "u", "v", "w", "x", "y",
]

pub fn connect(port: net.Port, greeting: Str, reply: Str) -> listener.Connection {
  var client = listener.wrap_outgoing(net.connect("127.0.0.1", port).into_id(), 60s)
  client.send("{greeting}\n")
  expect_line(edit client, reply)
  client
}

pub fn read_line(edit client: listener.Connection) -> Text { client.read_line(8_000).utf8_lossy() }

pub fn expect_line(edit client: listener.Connection, start: Str) {
  line = read_line(edit client)
  if not line.starts_with(start) { panic("expected {start}, but got {line}") }
}

// Returns the report's lines, apart from the withheld gains.
pub fn read_report(edit employer: listener.Connection) -> List<Text> {
  var lines = List<Text>()
  loop {
    line = read_line(edit employer)
    if line == "end" { return lines }
    if not line.starts_with("gain withheld ") { lines.push(line) }
  }
}

// The server's memory decides how many connections it takes.
pub fn start_server(memory: Setting, port: net.Port, options: [Text] = []) -> exec.Child {
  program = Env.get("PROGRAM") else panic("PROGRAM isn't set")
  arguments: List<Text> = ["--listen", "127.0.0.1:{port}", "--daily-postings", "2000"]
  var tokens: Setting = "acme:{token}"
  for name in other_employers { tokens = "{tokens},{name}:{token}{name}" }
  :started(server) = exec.start(exec.any_program(program, arguments + options), exec.Start {
    settings: [
      exec.EnvVar { name: "EMPLOYER_TOKENS", value: tokens },
      exec.EnvVar { name: "STET_MEMORY", value: memory },
    ],
    output: :pipe,
    error: :inherit,
  }) else panic("the server didn't start")

  if Exec.stream(server, :output)?.next() is none { panic("the server didn't start") }
  server
}

pub fn given_port() -> net.Port { settings.port("PORT") else panic("PORT isn't set") }

pub fn with_server<E>(memory: Setting, options: [Text] = [], check: fn(net.Port) fails E) {
  server = start_server(memory, given_port(), options)
  check(given_port())
  if exec.stop(server, :term, 10s) is not :exited(0) { panic("the server didn't stop cleanly") }
}
