// Runs the built server with little memory, a large board and a crowd of seekers who don't read it.
import net
import tasks
import server/listener
import ./harness {
  connect, expect_line, other_employers, read_line, read_report, token, with_server,
}

const clerk = "pay=25/hour hours=40 place=york"

fn sign_in(port: net.Port, name: Str) -> listener.Connection {
  connect(port, "employer {token}{if name == "acme" { "" } else { name }}", "welcome {name}")
}

fn expect_report(edit employer: listener.Connection, request: Str, first_line: Str) {
  employer.send("{request}\n")
  expect_line(edit employer, first_line)
  _ = read_report(edit employer)
}

// Each of the other employers publishes it this many times.
fn publish_all(port: net.Port, count: Size, advert: Str) {
  for name in other_employers {
    var employer = sign_in(port, name)
    for _ in 0..count {
      expect_report(edit employer, "publish {advert}", "published ")
    }
  }
}

// Returns those who got in. None of them reads any further, and the rest were told why not.
fn try_to_subscribe(port: net.Port, count: Size, fields: Str = "") -> List<listener.Connection> {
  var seekers = List<listener.Connection>()
  for _ in 0..count {
    var seeker = listener.wrap_outgoing(net.connect("127.0.0.1", port).into_id(), 60s)
    seeker.send("subscribe {fields}\n")
    reply = read_line(edit seeker)
    if reply == "bye server full" { continue }
    if reply != "subscribed" { panic("expected subscribed, but got {reply}") }
    seekers.push(seeker)
  }

  seekers
}

// Opens 5,000 postings, and then acme's, and returns the seekers who have yet to read them.
fn crowd_in(port: net.Port, time_open: Duration) -> List<listener.Connection> {
  publish_all(port, 200, "{clerk} open=30d | {"x".repeat(500)}")
  var acme = sign_in(port, "acme")
  expect_report(edit acme, "publish {clerk} open={time_open.seconds()}s | Clerk", "published 5001")
  seekers = try_to_subscribe(port, 600)
  if seekers.size < 600 { panic("only {seekers.size} seekers got in") }
  seekers
}

fn check_changes(port: net.Port) {
  _seekers = crowd_in(port, 720h)
  var acme = sign_in(port, "acme")
  expect_report(edit acme, "revise 5001 pay=30/hour hours=40 place=york | Clerk", "revised 5001")
  expect_report(edit acme, "publish {clerk} open=30d | Typist", "published 5002")
  acme.send("close 5002\n")
  expect_line(edit acme, "closed 5002")
  check_only_revision_is_listed(port)
}

fn check_only_revision_is_listed(port: net.Port) {
  var acme = sign_in(port, "acme")
  acme.send("list\n")
  listed = read_report(edit acme)
  if not (listed is [line]
      and line.starts_with("open 5001 ")
      and line.contains(" pay=30.00/hour ")) {
    panic("wrong list: {listed}")
  }
}

fn check_expiry(port: net.Port) {
  _seekers = crowd_in(port, 5s)
  _ = tasks.sleep(8s)
  var acme = sign_in(port, "acme")
  acme.send("list\n")
  expect_line(edit acme, "end")
  _ = try_to_subscribe(port, 1, "places=leeds")
}

fn main() {
  with_server("256M", ["--data", "changes"], check_changes)
  with_server("256M", ["--data", "changes"], check_only_revision_is_listed)
  with_server("256M", ["--data", "expiry"], check_expiry)
}
