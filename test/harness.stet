// Starts the built server, and talks to it on real sockets.
import exec
import net
import settings
import server/listener

const token: Literal = "0123456789abcdef"  // This is acme's. The others add their name to it.

pub const other_employers: [Literal] = [
  "a", "b", "c", "d", "e", "f", "g", "h", "i", "j", "k", "l", "m", "n", "o", "p", "q", "r", "s",
  "t", "u", "v", "w", "x", "y",
]

// ## Requests

// The fields that every advert needs.
pub const clerk = "pay=25/hour hours=40 place=york"

pub fn long_name(number: Int) -> Text { number.zero_pad(64) }

pub fn long_names(first: Int, count: Size) -> Text {
  List.filled_by(count, i => long_name(first + i)).join(",")
}

// It has as many skills and places as it may. All but `place` are as long as they may be.
pub fn largest_profile(place: Str) -> Text {
  "skills={long_names(0, 100)} places={place},{long_names(1, 99)}"
}

// ## Clients

fn connect(port: net.Port, greeting: Str) -> listener.Connection {
  var client = listener.wrap_outgoing(net.connect("127.0.0.1", port).into_id(), 60s)
  client.send("{greeting}\n")
  client
}

pub fn sign_in(port: net.Port, name: Str) -> listener.Connection {
  var employer = connect(port, "employer {token}{if name == "acme" { "" } else { name }}")
  expect_line(edit employer, "welcome {name}")
  employer
}

// Returns none if the seeker is told that the server is full.
pub fn try_to_subscribe(port: net.Port, fields: Str = "") -> listener.Connection? {
  var seeker = connect(port, "subscribe {fields}")
  reply = read_line(edit seeker)
  if reply == "subscribed" { return seeker }
  if reply != "bye server full" { panic("expected subscribed, but got {reply}") }
  Net.close(seeker.socket)
  none
}

pub fn subscribe(port: net.Port, fields: Str = "") -> listener.Connection {
  try_to_subscribe(port, fields) else panic("a seeker was turned away")
}

pub fn read_line(edit client: listener.Connection) -> Text { client.read_line(8_000).utf8_lossy() }

pub fn expect_line(edit client: listener.Connection, start: Str) {
  line = read_line(edit client)
  if not line.starts_with(start) { panic("expected {start}, but got {line}") }
}

// Returns the report's lines, apart from the withheld gains.
pub fn read_report(edit employer: listener.Connection) -> List<Text> {
  var lines = List<Text>()
  loop {
    line = read_line(edit employer)
    if line == "end" { return lines }
    if not line.starts_with("gain withheld ") { lines.push(line) }
  }
}

pub fn expect_report(edit employer: listener.Connection, request: Str, first_line: Str) {
  employer.send("{request}\n")
  expect_line(edit employer, first_line)
  _ = read_report(edit employer)
}

// ## The server

// The server's memory decides how many connections it takes.
pub fn start_server(memory: Setting, port: net.Port, options: [Text] = []) -> exec.Child {
  program = Env.get("PROGRAM") else panic("PROGRAM isn't set")
  arguments: List<Text> = ["--listen", "127.0.0.1:{port}", "--daily-postings", "2000"]
  var tokens: Setting = "acme:{token}"
  for name in other_employers { tokens = "{tokens},{name}:{token}{name}" }
  :started(server) = exec.start(exec.any_program(program, arguments + options), exec.Start {
    settings: [
      exec.EnvVar { name: "EMPLOYER_TOKENS", value: tokens },
      exec.EnvVar { name: "STET_MEMORY", value: memory },
    ],
    output: :pipe,
    error: :inherit,
  }) else panic("the server didn't start")

  if Exec.stream(server, :output)?.next() is none { panic("the server didn't start") }
  server
}

pub fn given_port() -> net.Port { settings.port("PORT") else panic("PORT isn't set") }

pub fn with_server<E>(memory: Setting, options: [Text] = [], check: fn(net.Port) fails E) {
  server = start_server(memory, given_port(), options)
  check(given_port())
  if exec.stop(server, :term, 10s) is not :exited(0) { panic("the server didn't stop cleanly") }
}
