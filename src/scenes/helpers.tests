// What the scenes share. Each scene runs the real main on a simulated network and clock.
import net
import time
import server/listener
import server/scenarios { close, move_clock, write_bytes }
import ../main

// ## The server

// Every token has this in it, so a test can see that none is logged.
pub const secret = "0123456789abcdef"
pub const acme_token = "acme-{secret}"
const globex_token = "globex-{secret}"
pub const both_tokens = "EMPLOYER_TOKENS=acme:{acme_token},globex:{globex_token}"
pub const only_globex = "EMPLOYER_TOKENS=globex:{globex_token}"

pub fn with_server(settings: [Str] = [], scenario: fn()) {
  scenarios.run(
    main.main,
    settings: [both_tokens, "--listen", "127.0.0.1:8090"] + settings,
    scenario,
  )
}

pub fn set_clock(to: Str) {
  moment = time.parse(to) else panic("not a time: {to}")
  move_clock(moment - Clock.now())
}

// ## Clients that are known by name, and wait for each reply

// Sends a line on the named connection, which stays open, and returns what arrives within a second.
pub fn send(connection: Str, line: Str) -> Text {
  write_bytes(connection, "{line}\n", 1s).bytes().utf8_lossy()
}

pub fn receive(connection: Str) -> Text { write_bytes(connection, "", 1s).bytes().utf8_lossy() }

// Sends each request, a hundred at a time so that the replies fit in the network's buffers.
pub fn send_all(employer: Str, requests: [Text]) -> Text {
  var replies = ""
  for batch in requests.chunks(100) { replies.add(send(employer, batch.join("\n"))) }
  replies
}

// Expects the text to begin with this word and a posting's number, and returns the number.
fn id_after(word: Str, text: Str) -> Int {
  [first, id, ..] = text.words().list() else panic("expected {word}, but got {text}")
  expect first == word
  id.to_int() else panic("not an id: {id}")
}

// ## Seekers

pub fn subscribe(seeker: Str, fields: Str) {
  expect send(seeker, "subscribe {fields}") == "subscribed\n"
}

// Subscribes a group whose connections are called NAME-0, NAME-1 and so on.
pub fn subscribe_group(name: Str, count: Size, fields: Str) {
  for i in 0..count { subscribe("{name}-{i}", fields) }
}

// Subscribes a seeker, and returns the lines that come straight after `subscribed`.
pub fn subscribe_and_read(seeker: Str, fields: Str = "") -> List<Text> {
  lines = send(seeker, "subscribe {fields}").lines()
  expect lines.first() == "subscribed"
  lines[1..].map(line => copy line)
}

// The ids of the postings that have arrived since the last look.
pub fn received_ids(seeker: Str) -> List<Int> {
  receive(seeker).lines().map(line => id_after("posting", line))
}

// ## Employers

// The line that signs acme in.
pub const acme_greeting = "employer {acme_token}"

// The fields that every advert needs.
pub const job = "pay=25/hour hours=40 place=york"

// How a posting shows `job`.
pub const terms = "pay=25.00/hour hours=40 part-time=no place=york remote=no travel=0 skills="
pub const no_such_posting = "error no such open posting\n"

// Opens a connection that's named after the employer.
pub fn sign_in(employer: Str) {
  expect send(employer, "employer {employer}-{secret}") == "welcome {employer}\n"
}

pub fn sign_in_again(employer: Str) {
  close(employer)
  sign_in(employer)
}

// Returns the posting's id.
pub fn publish(employer: Str, advert: Str) -> Int {
  id_after("published", send(employer, "publish {advert}"))
}

pub fn publish_many(employer: Str, count: Size, advert: Str) {
  expect send_all(employer, List.filled(count, "publish {advert}")).count("published ") == count
}

// Sends `list`, and returns each posting's number and description.
pub fn listed_postings(employer: Str) -> List<(Int, Text)> {
  lines = send(employer, "list").lines()
  expect lines.last() == "end"
  lines[..lines.size - 1].map(line => {
    description = line.cut_text(" | ").1 else panic("no description: {line}")
    (id_after("open", line), copy description)
  })
}

// Acme's open postings, as in `1 Clerk`.
pub fn listed_jobs() -> List<Text> {
  listed_postings("acme").map(((id, description)) => "{id} {description}")
}

// ## Clients that read and write at their own pace

// A connection whose writes don't wait for a reply, so that several can arrive together.
pub fn connect(greeting: Str) -> listener.Connection {
  var client = listener.wrap_outgoing(net.connect("127.0.0.1", 8090).into_id(), 5s)
  client.send("{greeting}\n")
  expect client.read_line(100).utf8_lossy() is "subscribed" | "welcome acme"
  client
}

pub fn expect_lines(edit seeker: listener.Connection, word: Str, first: Int, last: Int) {
  for id in first..=last {
    expect "{seeker.read_line(400).utf8_lossy()} ".starts_with("{word} {id} ")
  }
}
