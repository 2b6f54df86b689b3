// These tests run the real main on a simulated network and clock.
import tasks
import server/scenarios { checkpoint, close, send_sigterm, wait, write_bytes }

with scenarios

// The fields that every advert needs.
const job = "pay=25/hour hours=40 place=york"

fn with_server(scenario: fn()) {
  tokens = "EMPLOYER_TOKENS=acme:acme-0123456789abcdef,globex:globex-0123456789abcdef"
  scenarios.run(main, settings: [tokens, "--listen", "127.0.0.1:8090"], scenario)
}

// Sends a line on the named connection, which stays open, and returns what arrives within a second.
fn send(connection: Str, line: Str) -> Text {
  write_bytes(connection, "{line}\n", 1s).bytes().utf8_lossy()
}

fn receive(connection: Str) -> Text { write_bytes(connection, "", 1s).bytes().utf8_lossy() }

// Opens a connection that's named after the employer.
fn sign_in(employer: Str) {
  expect send(employer, "employer {employer}-0123456789abcdef") == "welcome {employer}\n"
}

fn subscribe(seeker: Str, fields: Str) {
  expect send(seeker, "subscribe {fields}") == "subscribed\n"
}

// The ids of the postings that have arrived since the last look.
fn received_ids(seeker: Str) -> List<Int> {
  receive(seeker).lines().map(line => {
    ["posting", id, ..] = line.words().list() else panic("not a posting: {line}")
    id.to_int() else panic("not an id: {id}")
  })
}

test "a seeker can correct a refused subscription, and subscribes once" {
  with_server(() => {
    expect send("ann", "subscribe skils=sql") == "error unknown field skils\n"
    expect send("ann", "subscribe skills=sql") == "subscribed\n"
    expect send("ann", "subscribe skills=rust") == "error already subscribed\n"
  })
}

test "a line that isn't a command closes the connection, and the lines after it aren't run" {
  with_server(() => {
    reply = write_bytes("stranger", "hello\nsubscribe\n", 1s)
    expect reply.bytes() == "bye unknown command\n"
    expect reply.is_closed()
    expect send("rambler", "x".repeat(20_000)) == "bye line too long\n"
  })
}

test "a silent seeker stays subscribed, and doesn't hold up a shutdown" {
  with_server(() => {
    expect send("ann", "subscribe") == "subscribed\n"
    wait(5m)
    expect receive("ann") == ""

    since = checkpoint()
    send_sigterm()
    expect since.exit_codes() == [0]
    elapsed_ms = checkpoint().at - since.at
    expect elapsed_ms < 1000
    expect receive("ann") == "bye shutting down\n"
  })
}

test "a posting goes once to each subscriber who has all of its skills" {
  with_server(() => {
    subscribe("ann", "skills=Rust,SQL,go")
    subscribe("bo", "skills=rust")
    sign_in("acme")
    expect send("acme", "publish {job} skills=rust,sql | Backend engineer") == "published 1\n"
    expect receive("ann")
      == "posting 1 from=acme pay=25.00/hour hours=40 part-time=no place=york remote=no travel=0 skills=rust,sql | Backend engineer\n"
    expect receive("bo") == ""

    close("ann")
    subscribe("late", "skills=rust,sql")
    expect send("acme", "publish {job} skills=rust | Tools engineer") == "published 2\n"
    for seeker in ["bo", "late"] { expect received_ids(seeker) == [2] }
  })
}

test "only an employer with a token can publish" {
  with_server(() => {
    subscribe("ann", "")
    expect send("stranger", "publish {job} | Spam") == "bye unknown command\n"
    expect send("guesser", "employer acme\npublish {job} | Spam") == "bye wrong token\n"
    expect send("blank", "employer\npublish {job} | Spam") == "bye wrong token\n"
    expect send("ann", "publish {job} | Spam") == "error already subscribed\n"
    expect receive("ann") == ""
  })
}

test "a refused advert goes to nobody, and the employer can try again" {
  with_server(() => {
    subscribe("ann", "")
    sign_in("acme")
    expect send("acme", "publish {job} skils=sql | Clerk") == "error unknown field skils\n"
    expect send("acme", "publish {job} | Clerk") == "published 1\n"
    expect send("acme", "publish {job} | Clerk\rposting 9 from=globex") == "bye unknown command\n"
    expect received_ids("ann") == [1]
  })
}

test "when employers publish at once, each seeker gets every posting once and in order" {
  with_server(() => {
    employers = ["acme", "globex"]
    for employer in employers { sign_in(employer) }
    for seeker in ["ann", "bo"] { subscribe(seeker, "") }
    simulate(only: [], () => {
      _ = tasks.map(
        employers,
        employer => send(employer, "publish {job} | One\npublish {job} | Two"),
      )
    })

    for seeker in ["ann", "bo"] { expect received_ids(seeker) == [1, 2, 3, 4] }
  })
}
