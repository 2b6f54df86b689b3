// Postings that stay open: finding, listing and closing them.
import tasks
import server/scenarios { move_clock }
import ./helpers {
  acme_greeting, connect, expect_lines, job, no_such_posting, publish, publish_many, receive,
  received_ids, send, set_clock, sign_in, subscribe, subscribe_and_read, terms, with_server,
}

with scenarios

test "a seeker who subscribes later gets the open postings that suit them, and no one-off" {
  with_server(() => {
    sign_in("acme")
    expect publish("acme", "{job} open=30d | Clerk") == 1
    expect publish("acme", "{job} | Temp") == 2
    expect publish("acme", "pay=30/hour hours=40 place=leeds open=1h | Analyst") == 3

    analyst: Text = "posting 3 from=acme pay=30.00/hour hours=40 part-time=no place=leeds remote=no travel=0 skills= | Analyst"
    expect subscribe_and_read("ann") == ["posting 1 from=acme {terms} | Clerk", analyst]
    expect subscribe_and_read("bo", "pay=26/hour") == [analyst]
  })
}

test "list gives an employer's own open postings, with their closing times" {
  with_server(() => {
    for employer in ["acme", "globex"] { sign_in(employer) }
    expect send("acme", "list") == "end\n"

    set_clock("2027-01-09T10:00:00.250Z")
    expect publish("acme", "{job} open=30d | Clerk") == 1
    expect publish("acme", "{job} | Temp") == 2
    expect publish("acme", "pay=30/hour hours=40 place=leeds open=1h | Analyst") == 3
    expect publish("globex", "{job} open=5m | Porter") == 4
    expect send("acme", "list").lines() == [
      "open 1 closes=2027-02-08T10:00:00Z {terms} | Clerk",
      "open 3 closes=2027-01-09T11:00:00Z pay=30.00/hour hours=40 part-time=no place=leeds remote=no travel=0 skills= | Analyst",
      "end",
    ]
    expect send("globex", "list") == "open 4 closes=2027-01-09T10:05:00Z {terms} | Porter\nend\n"
    expect send("globex", "list from=acme") == "error unknown field from\n"
  })
}

test "an employer may have 1,000 postings open, and a newcomer gets every employer's" {
  with_server(settings: ["--daily-postings", "2000"], () => {
    for employer in ["acme", "globex"] {
      sign_in(employer)
      publish_many(employer, 1000, "{job} open=1d | Clerk")
    }

    expect send("acme", "publish {job} open=1d | Clerk") == "error too many open postings\n"
    expect publish("acme", "{job} | Temp") == 2001
    expect subscribe_and_read("ann") == List.filled_by(
      2000,
      i => "posting {i + 1} from={if i < 1000 { "acme" } else { "globex" }} {terms} | Clerk",
    )

    expect send("acme", "close 1") == "closed 1\n"
    expect publish("acme", "{job} open=1d | Typist") == 2002
    expect receive("ann") == "closed 1\nposting 2002 from=acme {terms} | Typist\n"
  })
}

test "an employer's connections share the limit of 1,000, even when they publish at once" {
  with_server(settings: ["--daily-postings", "2000"], () => {
    sign_in("acme")
    publish_many("acme", 998, "{job} open=1d | Clerk")
    request = "{acme_greeting}\npublish {job} open=1d | Clerk"
    replies = tasks.map_index(5, i => send("acme-{i}", request))
    expect replies.count(reply => reply == "welcome acme\nerror too many open postings\n") == 3
    expect send("acme", "list").count("open ") == 1000
  })
}

test "closing a posting tells those who hold it, and it can't be found or closed again" {
  with_server(() => {
    subscribe("early", "places=york")
    subscribe("distant", "places=leeds")
    sign_in("acme")
    expect publish("acme", "{job} open=1d | Clerk") == 1
    expect received_ids("early") == [1] and subscribe_and_read("late").size == 1

    expect send("acme", "close 1 now") == "error expected key=value, but found now\n"
    expect send("acme", "close 1") == "closed 1\n"
    expect send("acme", "close 1") == no_such_posting
    for seeker in ["early", "late"] { expect receive(seeker) == "closed 1\n" }
    expect receive("distant") == "" and subscribe_and_read("new").is_empty()
    expect send("acme", "list") == "end\n"
  })
}

test "a request can only name one of the employer's own open postings" {
  with_server(() => {
    for employer in ["acme", "globex"] { sign_in(employer) }
    expect publish("acme", "{job} open=1d | Clerk") == 1
    expect publish("acme", "{job} | Temp") == 2
    for request in ["close 1", "report 1", "revise 1 {job} | Mine"] {
      expect send("globex", request) == no_such_posting
    }

    expect send("globex", "list") == "end\n"
    for request in [
      "close 2",
      "report 3",
      "revise 3 pay=x | Clerk",
      "close one",
      "close",
      "close -1",
      "close {"9".repeat(30)}",
    ] {
      expect send("acme", request) == no_such_posting
    }

    expect send("acme", "revise 1 {job} max-hours=30 | Clerk")
      == "error max-hours must be at least hours\n"
    expect subscribe_and_read("ann") == ["posting 1 from=acme {terms} | Clerk"]
    expect send("acme-2", "{acme_greeting}\nclose 1") == "welcome acme\nclosed 1\n"
  })
}

test "a posting closes when its time is up, with nobody sending anything" {
  with_server(() => {
    var ann = connect("subscribe")
    subscribe("distant", "places=leeds")
    sign_in("acme")
    for time in ["0s", "91d", "1.5h", "30"] {
      expect send("acme", "publish {job} open={time} | Clerk")
        == "error open must be like 30d, 12h, 5m or 10s, up to 90d\n"
    }

    since = Clock.now()
    expect publish("acme", "{job} open=3s | Clerk") == 1
    expect publish("acme", "{job} open=3s | Temp") == 2
    _ = send("acme", "revise 1 {job} | Typist\nrevise 2 {job} open=1h | Temp")
    expect_lines(edit ann, "posting", 1, 2)
    expect ann.read_line(200) == "revised 1 from=acme {terms} | Typist"
    expect ann.read_line(100) == "closed 1"
    expect 3s <= Clock.now() - since <= 5s

    expect receive("distant") == ""
    expect subscribe_and_read("new") == ["posting 2 from=acme {terms} | Temp"]
    expect send("acme", "report 1") == no_such_posting
  })
}

test "from the moment that its time is up, no request finds a posting" {
  with_server(() => {
    subscribe("ann", "")
    sign_in("acme")
    expect publish("acme", "{job} open=1h | Clerk") == 1
    move_clock(1h)
    match each("subscribe", "list", "close") {
      "subscribe" => expect send("bo", "subscribe") == "subscribed\n"
      "list" => expect send("acme", "list") == "end\n"
      else => expect send("acme", "close 1") == no_such_posting
    }

    expect receive("ann") == "posting 1 from=acme {terms} | Clerk\nclosed 1\n"
  })
}
