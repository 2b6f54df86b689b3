// Who is sent a new posting.
import tasks
import server/scenarios { close }
import ./helpers {
  job, publish, receive, received_ids, send, sign_in, subscribe, subscribe_group, with_server,
}

with scenarios

test "a posting goes once to each subscriber who has all of its skills" {
  with_server(() => {
    subscribe("ann", "skills=Rust,SQL,go")
    subscribe("bo", "skills=rust")
    sign_in("acme")
    expect publish("acme", "{job} skills=rust,sql | Backend engineer") == 1
    expect receive("ann")
      == "posting 1 from=acme pay=25.00/hour hours=40 part-time=no place=york remote=no travel=0 skills=rust,sql | Backend engineer\n"
    expect receive("bo") == ""

    close("ann")
    subscribe("late", "skills=rust,sql")
    expect publish("acme", "{job} skills=rust | Tools engineer") == 2
    for seeker in ["bo", "late"] { expect received_ids(seeker) == [2] }
  })
}

test "a dotted capital I doesn't match a plain one, and zeros after the hours don't matter" {
  with_server(() => {
    subscribe("plain", "places=istanbul")
    subscribe("dotted", "places=\u{130}STANBUL hours=37.5-37.5")
    sign_in("acme")
    expect publish("acme", "pay=25/hour hours=37.500 place=\u{130}stanbul | Clerk") == 1
    expect receive("plain") == ""
    expect receive("dotted").starts_with("posting 1 from=acme pay=25.00/hour hours=37.5 ")
  })
}

test "when employers publish at once, each seeker gets every posting once and in order" {
  with_server(() => {
    employers = ["acme", "globex"]
    for employer in employers { sign_in(employer) }
    for seeker in ["ann", "bo"] { subscribe(seeker, "") }
    simulate(only: [], () => {
      _ = tasks.map(
        employers,
        employer => send(employer, "publish {job} | One\npublish {job} | Two"),
      )
    })

    for seeker in ["ann", "bo"] { expect received_ids(seeker) == [1, 2, 3, 4] }
  })
}

test "each of 1,200 seekers is sent the posting that they were counted for" {
  with_server(() => {
    subscribe_group("local", 1200, "")
    sign_in("acme")
    expect send("acme", "publish {job} | Clerk").lines()[1] == "reach 1200"
    for i in 0..1200 { expect received_ids("local-{i}") == [1] }
  })
}

test "seekers who subscribe during a posting are counted exactly if they get it" {
  with_server(settings: ["--min-group", "2"], () => {
    subscribe_group("early", 2, "")
    sign_in("acme")
    replies = simulate(only: [], () => tasks.map_index(4, i => {
      if i == 0 { send("acme", "publish {job} | Clerk") } else { send("late-{i}", "subscribe") }
    }))

    expect replies[1..].all(reply => reply.starts_with("subscribed\n"))
    reached = replies[1..].sum(reply => reply.count("posting 1 "))
    expect replies[0].lines()[1] == "reach {2 + reached}"
  })
}
