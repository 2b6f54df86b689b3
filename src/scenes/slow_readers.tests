// Seekers who have many lines waiting. They stay if they keep up, are cut off if they fall 1,000
// behind, and are dropped if nothing can be sent to them for ten minutes.
import server/listener
import server/scenarios { checkpoint, move_clock, wait, write_bytes }
import ./helpers {
  acme_greeting, connect, expect_lines, job, publish, publish_many, receive, received_ids, send,
  send_all, sign_in, subscribe, with_server,
}

with scenarios

// Opens 1,000 large postings for each employer, which is far more than the network holds.
fn with_full_board(scenario: fn()) {
  with_server(settings: ["--min-group", "2", "--daily-postings", "4000"], () => {
    for employer in ["acme", "globex"] {
      sign_in(employer)
      publish_many(employer, 1000, "{job} open=1d | {"x".repeat(200)}")
    }

    scenario()
  })
}

// ## Keeping up

// Each of these connections sends its adverts at the same moment. Returns what the seeker gets.
fn receive_burst(seeker: Str, connections: Size, adverts_each: Size) -> Text {
  var employers = List<listener.Connection>()
  for _ in 0..connections { employers.push(connect(acme_greeting)) }
  for edit employer in employers {
    employer.send("publish {job} | Clerk\n".repeat(adverts_each))
  }

  receive(seeker)
}

test "a seeker who keeps reading isn't cut off when 1,100 connections publish at once" {
  with_server(settings: ["--daily-postings", "3300"], () => {
    subscribe("ann", "")
    received = receive_burst("ann", 1100, 3)
    expect not received.ends_with("bye too far behind\n")
    expect received.count("posting ") == 3300
  })
}

test "however a burst is spread over connections, a seeker who keeps reading gets it all in order" {
  with_server(settings: ["--daily-postings", "3000"], () => {
    subscribe("ann", "")
    connections = each(10, 100, 500, 1500)
    lines = receive_burst("ann", connections, 3000 / connections).lines()
    expect lines.size == 3000
    for i, line in lines { expect line.starts_with("posting {i + 1} ") }
  })
}

test "a seeker who is still reading the open postings keeps up with as many new ones" {
  with_full_board(() => {
    var ann = connect("subscribe")
    for round in 0..3 {
      publish_many("acme", 700, "{job} | Temp")
      expect_lines(edit ann, "posting", round * 1000 + 1, round * 1000 + 1000)
    }

    expect_lines(edit ann, "posting", 3001, 4100)
    ann.send("subscribe\n")
    expect ann.read_line(100) == "error already subscribed"
  })
}

test "closing every posting doesn't cut off a seeker who is still reading them" {
  with_full_board(() => {
    var ann = connect("subscribe")
    _ = send_all("acme", List.filled_by(1000, i => "close {i + 1}"))
    _ = send_all("globex", List.filled_by(1000, i => "close {i + 1001}"))
    expect publish("acme", "{job} | Temp") == 2001
    expect_lines(edit ann, "posting", 1, 2000)
    expect_lines(edit ann, "closed", 1, 2000)
    expect_lines(edit ann, "posting", 2001, 2001)
  })
}

test "when 2,000 postings close at once, a seeker hears of each within two seconds, and stays" {
  with_full_board(() => {
    var ann = connect("subscribe")
    expect_lines(edit ann, "posting", 1, 2000)
    move_clock(24h)
    since = Clock.now()
    expect_lines(edit ann, "closed", 1, 2000)
    expect Clock.now() - since <= 2s

    expect publish("acme", "{job} open=1d | Typist") == 2001
    expect_lines(edit ann, "posting", 2001, 2001)
  })
}

// ## The order of replies

test "all of the open postings come before the answer to a seeker's next line" {
  with_full_board(() => {
    var ann = connect("subscribe\nsubscribe")
    expect_lines(edit ann, "posting", 1, 2000)
    expect ann.read_line(100) == "error already subscribed"
  })
}

test "a posting that's queued while a seeker is still reading comes before the answer to their line" {
  with_server(settings: ["--daily-postings", "201"], () => {
    sign_in("acme")
    publish_many("acme", 200, "{job} open=1d | {"x".repeat(2000)}")
    var ann = connect("subscribe\nsubscribe")
    expect publish("acme", "{job} | Temp") == 201
    for id in 1..=201 { expect ann.read_line(4_000).starts_with("posting {id} ") }
    expect ann.read_line(100) == "error already subscribed"
  })
}

// ## Falling behind

test "a seeker who stops reading gets all that they were counted for, and is then cut off" {
  with_server(settings: ["--min-group", "2", "--daily-postings", "1200"], () => {
    for seeker in ["stalled", "keen"] { subscribe(seeker, "") }
    sign_in("acme")
    var counted_both = 0, keen_ids = List<Int>()
    for _ in 0..12 {
      batch = List.filled(100, "publish {job} | {"x".repeat(1000)}").join("\n")
      counted_both += send("acme", batch).count("reach 2\n")
      keen_ids += received_ids("keen")
    }

    expect keen_ids == List.filled_by(1200, i => i + 1)
    expect 1000 <= counted_both < 1200

    backlog = receive("stalled").lines()
    expect backlog.count(line => line.starts_with("posting ")) == counted_both
    expect backlog.last() == "bye too far behind"
  })
}

test "a seeker who stops reading is cut off by revisions too" {
  with_server(settings: ["--daily-postings", "1201"], () => {
    subscribe("stalled", "")
    sign_in("acme")
    expect publish("acme", "{job} open=1d | Clerk") == 1
    _ = send_all("acme", List.filled_by(1200, i => "revise 1 {job} | {i.zero_pad(1000)}"))
    expect receive("stalled").ends_with("\nbye too far behind\n")
  })
}

test "a seeker who stops reading the open postings is cut off 1,000 later, and gets them all" {
  with_full_board(() => {
    var ann = connect("subscribe")
    publish_many("acme", 1100, "{job} | Temp")
    expect_lines(edit ann, "posting", 1, 3000)
    expect ann.read_line(100) == "bye too far behind"
  })
}

// ## Stalling

test "a seeker who reads nothing for ten minutes while postings wait is disconnected" {
  with_server(settings: ["--min-group", "2"], () => {
    for seeker in ["stalled", "keen-0", "keen-1"] { subscribe(seeker, "") }
    sign_in("acme")

    // This is more than the network holds for a seeker, and far fewer than would cut one off.
    batch = List.filled(50, "publish {job} | {"x".repeat(2000)}").join("\n")
    expect send("acme", batch).count("reach 3\n") == 50
    for seeker in ["keen-0", "keen-1"] { expect received_ids(seeker).size == 50 }

    wait(10m - 3s, jumps: 10)
    expect send("acme", "publish {job} | Clerk").lines()[1] == "reach 3"
    wait(5s)
    expect send("acme", "publish {job} | Clerk").lines()[1] == "reach 2"
    expect write_bytes("stalled", "", 1s).is_closed()
  })
}

// The network tells the server of a slow reader's progress only in large steps, minutes apart.
test "a seeker whose reading only shows every few minutes gets all of the open postings" {
  with_server(settings: ["--daily-postings", "1000"], () => {
    sign_in("acme")
    publish_many("acme", 1000, "{job} open=30d | {"x".repeat(500)}")
    var ann = connect("subscribe")
    for id in 1..=1000 {
      if id % 213 == 1 { wait(213s) }
      expect ann.read_line(1_000).starts_with("posting {id} ")
    }

    ann.send("subscribe\n")
    expect ann.read_line(100) == "error already subscribed"
  })
}

// The kinds of line that can be left waiting for a seeker.
type Waiting = open_postings | new_postings | postings_owed | replies

// Subscribes a seeker, and has more lines wait for them than the network holds. Returns how many.
fn leave_lines_waiting(waiting: Waiting) -> (listener.Connection, Int) {
  advert = "{job} open=1d | {"x".repeat(2000)}"
  if waiting is :open_postings { publish_many("acme", 50, advert) }
  var client = connect("subscribe skills=zither")
  match waiting {
    :open_postings => {}
    :new_postings => publish_many("acme", 50, advert)
    :postings_owed => {
      publish_many("acme", 50, advert)
      Net.shutdown(client.socket)
    }
    :replies => {
      client.send("?\n".repeat(3000))
      return (client, 3000)
    }
  }

  (client, 50)
}

test "whatever is waiting, a seeker is dropped and logged just when none of it goes for ten minutes" {
  with_server(() => {
    sign_in("acme")
    since = checkpoint()
    var (ann, count) = leave_lines_waiting(each(Waiting.all))
    is_stalled = each(false, true)
    wait(if is_stalled { 10m + 5s } else { 10m - 5s }, jumps: 10)

    var received = 0
    while received < count {
      _ = ann.read_line(4_000) catch _ { break }
      received += 1
    }

    expect (received < count) == is_stalled
    expect since.was_logged("dropped a stalled seeker") == is_stalled
    expect not since.was_logged("zither")
  })
}

test "stalled seekers are logged at most once a minute, and one who just leaves isn't" {
  with_server(() => {
    sign_in("acme")
    publish_many("acme", 50, "{job} open=1d | {"x".repeat(2000)}")
    since = checkpoint()
    var seekers = List<listener.Connection>()
    for pause in [0s, 1s, 55s, 10s, 70s] {
      wait(pause)
      seekers.push(connect("subscribe"))
    }

    wait(5m, jumps: 10)
    Net.close(seekers[4].socket)
    wait(10m, jumps: 600)
    expect since.log_lines().count(line => line.contains("dropped a stalled seeker")) == 2
  })
}
