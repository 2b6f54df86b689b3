// Runs the built server on real sockets, with many seekers and the largest requests.
import exec
import net
import tasks
import server/listener
import ./harness {
  expect_line, expect_report, given_port, largest_profile, long_name, long_names, read_line,
  read_report, sign_in, start_server, subscribe, try_to_subscribe, with_server,
}

const group_size = 200    // Four groups stay under the usual limit of 1,024 open files.
const burst_size = 1_500  // This is more than a seeker may fall behind.

fn largest_advert(fill: Str) -> Text {
  terms = "pay=1000000000/year hours=168 travel=100 place={long_name(0)} skills={long_names(0, 20)}"
  "{terms} | {fill.repeat(2000)}"
}

// Every list and name is as long as it may be.
fn check_largest_requests(port: net.Port) {
  suited = largest_profile(long_name(0))
  profiles = [
    suited,
    largest_profile(long_name(100)),
    "skills={long_names(1, 100)} places={long_names(0, 100)}",
    "{suited} pay=1000000000/hour",
  ]

  var seekers = List<listener.Connection>()
  for profile in profiles {
    for _ in 0..group_size { seekers.push(subscribe(port, profile)) }
  }

  var employer = sign_in(port, "acme")
  employer.send("publish {largest_advert("x")}\n")
  report = read_report(edit employer)
  expected: List<Text> = [
    "published 1",
    "reach {group_size}",
    "gain {group_size} remote=yes",
    "gain {group_size} drop-skill={long_name(0)}",
  ]
  if report != expected { panic("wrong report: {report}") }

  // Any posting that was wrongly sent would come before the answer to this line.
  for i in 0..seekers.size {
    seekers[i].send("subscribe\n")
    if i < group_size { expect_line(edit seekers[i], "posting 1 ") }
    expect_line(edit seekers[i], "error already subscribed")
  }

  // Allowing remote work wins the second group, and the first keeps the posting.
  expect_report(edit employer, "publish open=1d {largest_advert("x")}", "published 2")
  employer.send("revise 2 remote=yes {largest_advert("x")}\nclose 2\n")
  revised = read_report(edit employer)
  if revised[1] != "reach {2 * group_size}" or revised[2] != "new {group_size}" {
    panic("wrong report: {revised}")
  }

  expect_line(edit employer, "closed 2")
  for i in group_size..2 * group_size { expect_line(edit seekers[i], "posting 2 ") }
}

// A seeker who keeps reading isn't cut off, however fast the postings come.
fn check_burst(port: net.Port) {
  var seeker = subscribe(port)
  _ = tasks.all(
    () => {
      for i in 0..burst_size { expect_line(edit seeker, "posting {i + 3} ") }
    },
    () => {
      var employer = sign_in(port, "acme")
      employer.send("publish pay=1/hour hours=1 place=a | x\n".repeat(burst_size))
      for _ in 0..burst_size { _ = read_report(edit employer) }
    },
  )
}

// An employer may be told of a posting while it's still queued for most of the seekers, so their
// next lines race with it.
fn check_replies_follow_postings(port: net.Port) {
  var seekers = List<listener.Connection>()
  for _ in 0..group_size { seekers.push(subscribe(port)) }
  var employer = sign_in(port, "acme")
  for id in 1..=50 {
    expect_report(edit employer, "publish pay=1/hour hours=1 place=a | x", "published {id}")
    for edit seeker in seekers { seeker.send("subscribe\n") }
    for edit seeker in seekers {
      expect_line(edit seeker, "posting {id} ")
      expect_line(edit seeker, "error already subscribed")
    }
  }
}

// Opens as many of the largest postings as an employer may have, and then changes some.
fn fill_board(port: net.Port) {
  var employer = sign_in(port, "acme")
  for _ in 0..1000 {
    expect_report(edit employer, "publish open=90d {largest_advert("x")}", "published ")
  }

  expect_report(edit employer, "revise 1 {largest_advert("y")}\nclose 1000", "revised 1")
  expect_line(edit employer, "closed 1000")
}

// Checks what `fill_board` left, and that a posting closes on time by the real clock.
fn check_saved_board(port: net.Port) {
  var employer = sign_in(port, "acme")
  employer.send("list\n")
  for id in 1..1000 { expect_line(edit employer, "open {id} closes=") }
  expect_line(edit employer, "end")

  var seeker = subscribe(port, largest_profile(long_name(0)))
  if not read_line(edit seeker).ends_with("y") { panic("the revision was lost") }
  for id in 2..1000 { expect_line(edit seeker, "posting {id} ") }

  since = Clock.now()
  employer.send("publish open=1s {largest_advert("x")}\n")
  expect_line(edit seeker, "posting 1001 ")
  expect_line(edit seeker, "closed 1001")
  if Clock.now() - since < 1s { panic("a posting closed early") }
}

// Subscribes seekers until one is turned away.
fn fill_with_seekers(port: net.Port) -> List<listener.Connection> {
  var seekers = List<listener.Connection>()
  while try_to_subscribe(port) is some(seeker) { seekers.push(seeker) }
  seekers
}

// Seekers may stay for good, so they mustn't be able to keep the employers out. But they should get
// nearly all of the connections, and be able to take over each other's.
fn check_full_server(port: net.Port, connections: Int) {
  var seekers = fill_with_seekers(port)
  count = seekers.size
  if count * 10 < connections * 9 { panic("only {count} seekers fit in {connections}") }

  for _ in 0..2 {
    var employer = sign_in(port, "acme")
    employer.send("publish pay=1/hour hours=1 place=a | x\n")
    report = read_report(edit employer)
    if report[1] != "reach {count}" { panic("wrong report for {count} seekers: {report}") }

    for edit seeker in seekers { expect_line(edit seeker, "posting ") }
    for _ in 0..5 { leave(seekers.remove(0)) }
    seekers.append(fill_with_seekers(port))
  }
}

// Returns once the server has closed the connection too.
fn leave(take seeker: listener.Connection) {
  var leaving = seeker
  Net.shutdown(leaving.socket)
  _ = leaving.read_line(100) catch :closed { return }
  panic("a seeker was sent a line after leaving")
}

fn main() {
  with_server("1G", port => {
    check_largest_requests(port)
    check_burst(port)
  })

  with_server("1G", check_replies_follow_postings)

  doomed = start_server("1G", given_port(), ["--data", "board"])
  fill_board(given_port())
  _ = exec.stop(doomed, :kill, 10s)
  with_server("1G", ["--data", "board"], check_saved_board)

  with_server("16M", port => check_full_server(port, 85))
  with_server("64M", port => check_full_server(port, 341))
  with_server("128M", port => check_full_server(port, 682))
}
