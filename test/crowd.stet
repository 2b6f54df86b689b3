// Runs the built server with little memory, a large board and a crowd of seekers who don't read it.
import net
import tasks
import server/listener
import ./harness {
  clerk, expect_line, expect_report, largest_profile, other_employers, read_report, sign_in,
  try_to_subscribe, with_server,
}

// Each of the other employers opens this many postings, which close by the deadline, or within a
// second if it has passed.
fn publish_all(edit employers: List<listener.Connection>, count: Size, deadline: Moment) {
  for edit employer in employers {
    for _ in 0..count {
      seconds = max((deadline - Clock.now()).seconds(), 1)
      advert = "{clerk} open={seconds}s | {"x".repeat(500)}"
      expect_report(edit employer, "publish {advert}", "published ")
    }
  }
}

// Returns those who got in. None of them reads any further, and the rest were told why not.
fn send_crowd(port: net.Port, count: Size, fields: Str = "") -> List<listener.Connection> {
  var seekers = List<listener.Connection>()
  for _ in 0..count {
    if try_to_subscribe(port, fields) is some(seeker) { seekers.push(seeker) }
  }

  seekers
}

// Opens 5,000 postings, and then acme's, and returns the seekers who have yet to read them.
fn crowd_in(port: net.Port, time_open: Duration) -> List<listener.Connection> {
  var others = other_employers.map(name => sign_in(port, name))
  publish_all(edit others, 200, Clock.now() + 720h)
  var acme = sign_in(port, "acme")
  expect_report(edit acme, "publish {clerk} open={time_open.seconds()}s | Clerk", "published 5001")
  seekers = send_crowd(port, 600)
  if seekers.size < 400 { panic("only {seekers.size} seekers got in") }
  seekers
}

fn check_changes(port: net.Port) {
  _seekers = crowd_in(port, 720h)
  var acme = sign_in(port, "acme")
  expect_report(edit acme, "revise 5001 pay=30/hour hours=40 place=york | Clerk", "revised 5001")
  expect_report(edit acme, "publish {clerk} open=30d | Typist", "published 5002")
  acme.send("close 5002\n")
  expect_line(edit acme, "closed 5002")
  check_only_revision_is_listed(port)
}

fn check_only_revision_is_listed(port: net.Port) {
  var acme = sign_in(port, "acme")
  acme.send("list\n")
  listed = read_report(edit acme)
  if not (listed is [line]
      and line.starts_with("open 5001 ")
      and line.contains(" pay=30.00/hour ")) {
    panic("wrong list: {listed}")
  }
}

fn check_expiry(port: net.Port) {
  _seekers = crowd_in(port, 5s)
  _ = tasks.sleep(8s)
  var acme = sign_in(port, "acme")
  acme.send("list\n")
  expect_line(edit acme, "end")
  _ = try_to_subscribe(port, "places=leeds")
}

// More seekers come than the server has room for, and none reads. Then they all fall nearly
// as far behind as they may, and every posting closes at once.
fn check_worst_crowd(port: net.Port, postings_each: Size, fields: Str) {
  var others = other_employers.map(name => sign_in(port, name))
  deadline = Clock.now() + 3s + 10ms * postings_each
  publish_all(edit others, postings_each, deadline)
  seekers = send_crowd(port, 320, fields)
  if seekers.size < 50 { panic("only {seekers.size} seekers got in") }

  publish_all(edit others, 39, deadline)
  _ = tasks.sleep(max(deadline - Clock.now(), 1s))
  for edit employer in others {
    employer.send("list\n")
    expect_line(edit employer, "end")
  }

  var acme = sign_in(port, "acme")
  expect_report(edit acme, "publish {clerk} open=1d | Clerk", "published ")
  for seeker in seekers { Net.close(seeker.socket) }
  _ = tasks.sleep(500ms)
  if send_crowd(port, 50, fields).size < 50 { panic("those who left still take up room") }
}

fn main() {
  with_server("256M", ["--data", "changes"], check_changes)
  with_server("256M", ["--data", "changes"], check_only_revision_is_listed)
  with_server("256M", ["--data", "expiry"], check_expiry)

  largest = largest_profile("york")
  for (postings_each, fields) in [(0, largest), (80, ""), (400, ""), (400, largest)] {
    with_server("64M", port => check_worst_crowd(port, Size(postings_each), fields))
  }
}
