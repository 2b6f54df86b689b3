// What an employer is told about the seekers.
import server/scenarios { close }
import ./helpers {
  job, no_such_posting, publish, receive, received_ids, send, sign_in, subscribe, subscribe_group,
  with_server,
}

with scenarios

test "the employer learns what each concession would gain, and making it gains just that" {
  with_server(() => {
    subscribe_group("local", 5, "skills=sql places=york pay=52000/year")
    subscribe_group("distant", 7, "skills=sql places=leeds")
    subscribe_group("pricey", 6, "skills=sql pay=27.50/hour")
    subscribe_group("homebody", 4, "skills=sql travel=0")
    sign_in("acme")
    expect send("acme", "publish {job} travel=10 skills=sql | Analyst").lines() == [
      "published 1",
      "reach 5",
      "gain 7 remote=yes",
      "gain 6 pay=27.50/hour",
      "gain withheld part-time=yes",
      "gain withheld travel=0",
      "gain withheld drop-skill=sql",
      "end",
    ]

    remote = send("acme", "publish {job} travel=10 skills=sql remote=yes raise=5 | Analyst").lines()
    expect remote[..3] == ["published 2", "reach 12", "gain withheld pay=26.25/hour"]
    expect received_ids("local-0") == [1, 2]
    expect received_ids("distant-0") == [2]
    expect received_ids("pricey-0") == []
  })
}

test "the report shows when a job's week is too short, and a longer one gains just that" {
  with_server(() => {
    subscribe_group("full-timer", 50, "hours=35-40")
    subscribe_group("distant", 5, "places=leeds")
    sign_in("acme")
    expect send("acme", "publish pay=25/hour hours=30 place=york | Clerk").lines() == [
      "published 1",
      "reach withheld",
      "gain 50 max-hours=40",
      "gain 5 remote=yes",
      "gain withheld pay=27.50/hour",
      "gain withheld part-time=yes",
      "end",
    ]
    for i in 0..50 { expect receive("full-timer-{i}") == "" }
    for i in 0..5 { expect receive("distant-{i}") == "" }

    expect send("acme", "publish pay=25/hour hours=30 max-hours=40 place=york | Clerk").lines() == [
      "published 2",
      "reach 50",
      "gain 5 remote=yes",
      "gain withheld pay=27.50/hour",
      "gain withheld part-time=yes",
      "end",
    ]
    for i in 0..50 {
      expect receive("full-timer-{i}")
        == "posting 2 from=acme pay=25.00/hour hours=30 max-hours=40 part-time=no place=york remote=no travel=0 skills= | Clerk\n"
    }
  })
}

test "someone with a yearly minimum counts toward both a raise and a longer week" {
  with_server(() => {
    subscribe_group("salaried", 5, "pay=28000/year")
    sign_in("acme")
    expect send("acme", "publish pay=25/hour hours=20 place=york | Clerk").lines() == [
      "published 1",
      "reach withheld",
      "gain 5 pay=27.50/hour",
      "gain 5 max-hours=40",
      "gain withheld part-time=yes",
      "gain withheld remote=yes",
      "end",
    ]
  })
}

test "max-hours can't be under hours, and a report only suggests it while it's under 40" {
  with_server(() => {
    subscribe("ann", "")
    sign_in("acme")
    expect send("acme", "publish pay=25/hour hours=30 max-hours=29.99 place=york | Clerk")
      == "error max-hours must be at least hours\n"
    expect send("acme", "publish pay=25/hour hours=30 max-hours=30 place=york | Clerk").lines() == [
      "published 1",
      "reach withheld",
      "gain withheld pay=27.50/hour",
      "gain withheld part-time=yes",
      "gain withheld max-hours=40",
      "gain withheld remote=yes",
      "end",
    ]
    expect receive("ann")
      == "posting 1 from=acme pay=25.00/hour hours=30 part-time=no place=york remote=no travel=0 skills= | Clerk\n"

    for hours in ["hours=30 max-hours=45", "hours=40"] {
      reply = send("acme", "publish pay=25/hour {hours} place=york | Clerk")
      expect reply.starts_with("published ") and not reply.contains("max-hours")
    }
  })
}

test "a seeker who has left is no longer counted" {
  with_server(() => {
    subscribe_group("local", 6, "")
    close("local-0")
    sign_in("acme")
    expect send("acme", "publish {job} | Clerk").lines()[1] == "reach 5"
  })
}

test "a report is on those subscribed now, with the posting's raise, and uses the quota" {
  with_server(settings: ["--daily-postings", "2"], () => {
    sign_in("acme")
    expect publish("acme", "{job} raise=8 open=1d | Clerk") == 1
    subscribe_group("pricey", 5, "pay=27/hour")
    expect send("acme", "report 1 raise=20") == "error unknown field raise\n"
    expect send("acme", "report 2") == no_such_posting
    expect send("acme", "list").starts_with("open 1 ")
    expect send("acme", "report 1").lines() == [
      "report 1",
      "reach withheld",
      "gain 5 pay=27.00/hour",
      "gain withheld part-time=yes",
      "gain withheld remote=yes",
      "end",
    ]

    for request in ["report 1", "revise 1 {job} | Typist"] {
      expect send("acme", request) == "error daily quota reached\n"
    }

    expect send("acme", "report 2") == no_such_posting
    expect send("acme", "list").ends_with(" | Clerk\nend\n")
    expect send("acme", "close 1") == "closed 1\n"
    for i in 0..5 { expect receive("pricey-{i}") == "" }
  })
}

test "small groups change nothing that's sent to an employer, or to their made-up seeker" {
  with_server(() => {
    subscribe_group("distant", 5, "places=leeds")
    subscribe_group("local", each(0, 3), "skills=sql")
    subscribe_group("pricey", each(0, 4), "pay=26/hour")
    subscribe_group("parent", each(0, 2), "hours=0-20")
    subscribe("made-up", "")
    sign_in("acme")
    expect send("acme", "publish | Clerk\npublish {job} | Clerk\nlist\nwho").lines() == [
      "error pay is required",
      "published 1",
      "reach withheld",
      "gain 5 remote=yes",
      "gain withheld pay=27.50/hour",
      "gain withheld part-time=yes",
      "end",
      "end",
      "bye unknown command",
    ]
    expect receive("made-up")
      == "posting 1 from=acme pay=25.00/hour hours=40 part-time=no place=york remote=no travel=0 skills= | Clerk\n"
  })
}
