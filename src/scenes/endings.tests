// How subscriptions end, and what a shutdown does to the requests under way.
import net
import tasks
import server/listener
import server/scenarios { checkpoint, kill, send_sigterm, start, wait, write_bytes }
import ./helpers {
  acme_greeting, connect, job, receive, send, sign_in, sign_in_again, subscribe_group, with_server,
}

with scenarios

fn read_until_closed(edit client: listener.Connection) -> List<Text> {
  var lines = List<Text>()
  loop {
    line = client.read_line(4_000) catch :closed { return lines }
    lines.push(line.utf8_lossy())
  }
}

test "closing just the sending side ends a subscription" {
  with_server(() => {
    subscribe_group("local", 5, "")
    sign_in("acme")
    var ann = listener.wrap_outgoing(net.connect("127.0.0.1", 8090).into_id(), 5s)
    ann.send("subscribe\n")
    expect ann.read_line(100) == "subscribed"
    expect send("acme", "publish {job} | Clerk").lines()[1] == "reach 6"
    expect ann.read_line(200).starts_with("posting 1 ")

    Net.shutdown(ann.socket)
    wait(1s)
    expect send("acme", "publish {job} | Clerk").lines()[1] == "reach 5"
    expect ann.read_line(200) fails :closed
  })
}

test "a restart ends subscriptions, resets the quotas and numbers postings from 1" {
  with_server(settings: ["--min-group", "2", "--daily-postings", "1"], () => {
    subscribe_group("local", 2, "")
    sign_in("acme")
    expect send("acme", "publish {job} | Clerk").starts_with("published 1\nreach 2\n")

    if each(false, true) { kill() } else { send_sigterm() }
    start(["--listen", "127.0.0.1:8090", "--min-group", "2", "--daily-postings", "1"])
    expect write_bytes("local-0", "", 1s).is_closed()
    sign_in_again("acme")
    expect send("acme", "publish {job} | Clerk").starts_with("published 1\nreach withheld\n")
  })
}

test "a silent seeker stays subscribed, and doesn't hold up a shutdown" {
  with_server(() => {
    expect send("ann", "subscribe") == "subscribed\n"
    wait(5m)
    expect receive("ann") == ""

    since = checkpoint()
    send_sigterm()
    expect since.exit_codes() == [0]
    elapsed_ms = checkpoint().at - since.at
    expect elapsed_ms < 1000
    expect receive("ann") == "bye shutting down\n"
  })
}

test "a shutdown during a run of adverts sends every posting that was reported as reached" {
  with_server(settings: ["--min-group", "2"], () => {
    subscribe_group("local", 2, "")
    sign_in("acme")
    batch = List.filled(50, "publish {job} | Clerk").join("\n")
    (reply, _) = tasks.all(() => send("acme", batch), () => send_sigterm())
    for seeker in ["local-0", "local-1"] {
      received = receive(seeker)
      expect received.count("posting ") == reply.count("reach 2\n")
      expect received.ends_with("bye shutting down\n")
    }
  })
}

test "a shutdown during a run of adverts accepts none once the seekers have been sent away" {
  with_server(settings: ["--min-group", "2"], () => {
    subscribe_group("local", 2, "")
    var employer = connect(acme_greeting)
    batch = "publish {job} | Clerk\n".repeat(50)
    _ = simulate(only: [], () => tasks.all(() => employer.send(batch), () => send_sigterm()))
    reply = read_until_closed(edit employer).join("\n")
    expect reply.count("reach 2\n") == reply.count("published ")
    expect reply.ends_with("bye shutting down")
  })
}

test "during a shutdown, every command is refused" {
  with_server(() => {
    var employer = connect(acme_greeting)
    employer.send("publish {job} open=1d | Clerk\n")
    while employer.read_line(100) != "end" {}

    request = each("report 1", "revise 1 {job} | Typist", "close 2", "list")
    _ = tasks.all(() => employer.send("{request}\n".repeat(50)), () => send_sigterm())
    replies = read_until_closed(edit employer)
    first_refusal = replies.find("error shutting down") else panic("none was refused: {replies}")
    expect replies[first_refusal..].all(line => line is "error shutting down" | "bye shutting down")
  })
}

fn pass_turns(count: Int) {
  for _ in 0..count { _ = tasks.sleep(0s) }
}

// The ways that a subscription can end while the seeker is still reading.
type Ending = shutdown | half_close | long_line

// Ends one of three subscriptions, or all of them, `delay` turns into a run of adverts. Returns the
// lines that the employer was sent, and those that each seeker was.
fn end_during_adverts(ending: Ending, delay: Int) -> (List<Text>, List<List<Text>>) {
  var seekers = List<listener.Connection>()
  for _ in 0..3 { seekers.push(connect("subscribe")) }
  var employer = connect(acme_greeting)

  employer.send("publish {job} | Clerk\n".repeat(20))
  pass_turns(delay)
  match ending {
    :shutdown => {}
    :half_close => Net.shutdown(seekers[0].socket)
    :long_line => seekers[0].send("x".repeat(20_000))
  }

  if ending is not :shutdown { wait(1s) }
  send_sigterm()

  var received = List<List<Text>>()
  for edit seeker in seekers { received.push(read_until_closed(edit seeker)) }
  (read_until_closed(edit employer), received)
}

test "however and whenever a subscription ends, the reach is the number who are sent the posting" {
  with_server(settings: ["--min-group", "2"], () => {
    ending = each(Ending.all)
    delay = each(0..12)
    (replies, received) = simulate(only: [], () => end_during_adverts(ending, delay))
    reaches = replies.filter(line => line.starts_with("reach "))
    for id in 1..=20 {
      sent = received.sum(lines => lines.count(line => line.starts_with("posting {id} ")))
      if id > reaches.size {
        expect sent == 0
      } else {
        expect reaches[id - 1] == if sent < 2 { "reach withheld" } else { "reach {sent}" }
      }
    }
  })
}
