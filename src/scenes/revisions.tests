// What a revision sends to seekers, and how many it says that it was new to.
import tasks
import server/scenarios
import ./helpers {
  acme_greeting, job, no_such_posting, publish, publish_many, receive, received_ids, send,
  set_clock, sign_in, subscribe, subscribe_and_read, subscribe_group, terms, with_server,
}

with scenarios

// How a report on `job` ends, if nobody minds its pay or its hours.
const report_ending = "gain withheld pay=27.50/hour\ngain withheld part-time=yes\nend\n"
const job_in_leeds = "pay=25/hour hours=40 place=leeds"

fn expect_group_gets(name: Str, count: Size, text: Str) {
  for i in 0..count { expect receive("{name}-{i}") == text }
}

// ## What seekers are sent

test "a revision is new to some seekers, revised for some and closed for others" {
  with_server(() => {
    subscribe_group("york", 5, "places=york")
    subscribe_group("leeds", 6, "places=leeds")
    sign_in("acme")
    expect send("acme", "publish {job} open=30d | Clerk")
      == "published 1\nreach 5\ngain 6 remote=yes\n{report_ending}"
    expect_group_gets("york", 5, "posting 1 from=acme {terms} | Clerk\n")

    expect send("acme", "revise 1 {job} remote=yes | Clerk")
      == "revised 1\nreach 11\nnew 6\n{report_ending}"
    expect send("acme", "report 1") == "report 1\nreach 11\n{report_ending}"
    remote = "1 from=acme {terms.replace("remote=no", "remote=yes")} | Clerk\n"
    expect_group_gets("york", 5, "revised {remote}")
    expect_group_gets("leeds", 6, "posting {remote}")

    expect send("acme", "revise 1 {job} remote=yes | Clerk")
      == "revised 1\nreach 11\nnew withheld\n{report_ending}"
    expect_group_gets("york", 5, "")
    expect_group_gets("leeds", 6, "")

    expect send("acme", "revise 1 {job} remote=yes | Typist")
      == "revised 1\nreach 11\nnew withheld\n{report_ending}"
    expect_group_gets("york", 5, "revised {remote.replace("Clerk", "Typist")}")
    expect_group_gets("leeds", 6, "revised {remote.replace("Clerk", "Typist")}")
    expect send("acme", "revise 2 {job} | Typist") == no_such_posting

    expect send("acme", "revise 1 {job_in_leeds} | Clerk")
      == "revised 1\nreach 6\nnew withheld\ngain 5 remote=yes\n{report_ending}"
    expect_group_gets("york", 5, "closed 1\n")
    expect_group_gets("leeds", 6, "revised 1 from=acme {terms.replace("york", "leeds")} | Clerk\n")

    expect send("acme", "close 1") == "closed 1\n"
    expect_group_gets("york", 5, "")
    expect_group_gets("leeds", 6, "closed 1\n")
    expect subscribe_and_read("new").is_empty()
    expect send("acme", "close 1") == no_such_posting
  })
}

test "a job that moves is new to those it didn't suit, even if they lost it earlier" {
  with_server(() => {
    subscribe_group("york", 6, "places=york")
    subscribe_group("either", 7, "places=york,leeds")
    subscribe_group("leeds", 8, "places=leeds")
    sign_in("acme")
    in_york = "1 from=acme {terms} | Clerk\n"
    in_leeds = in_york.replace("york", "leeds")
    expect send("acme", "publish {job} open=30d | Clerk")
      == "published 1\nreach 13\ngain 8 remote=yes\n{report_ending}"
    expect send("acme", "revise 1 {job_in_leeds} | Clerk")
      == "revised 1\nreach 15\nnew 8\ngain 6 remote=yes\n{report_ending}"
    expect send("acme", "revise 1 {job} | Clerk")
      == "revised 1\nreach 13\nnew 6\ngain 8 remote=yes\n{report_ending}"

    expect_group_gets("york", 6, "posting {in_york}closed 1\nposting {in_york}")
    expect_group_gets("either", 7, "posting {in_york}revised {in_leeds}revised {in_york}")
    expect_group_gets("leeds", 8, "posting {in_leeds}closed 1\n")
  })
}

test "a revision replaces the raise, and open= counts from then, but seekers hear of neither" {
  with_server(settings: ["--daily-postings", "4"], () => {
    sign_in("acme")
    set_clock("2027-01-09T10:00:00Z")
    expect publish("acme", "{job} raise=8 open=30d | Clerk") == 1
    expect subscribe_and_read("ann").size == 1

    set_clock("2027-01-10T12:00:00Z")
    expect send("acme", "revise 1 {job} | Clerk").contains(" pay=27.50/hour\n")
    expect send("acme", "list").starts_with("open 1 closes=2027-02-08T10:00:00Z ")

    set_clock("2027-01-11T12:00:00Z")
    expect send("acme", "revise 1 {job} raise=20 open=5m | Clerk").starts_with("revised 1\n")
    expect send("acme", "list").starts_with("open 1 closes=2027-01-11T12:05:00Z ")
    expect send("acme", "report 1").contains(" pay=30.00/hour\n")
    expect send("acme", "report 1") == "error daily quota reached\n"
    expect receive("ann") == ""
  })
}

test "a revision is sent if it reorders the skills, but not if it only repeats or respells them" {
  with_server(() => {
    subscribe("ann", "skills=rust,sql")
    sign_in("acme")
    expect publish("acme", "{job} skills=rust,sql open=1d | Clerk") == 1
    expect received_ids("ann") == [1]

    expect send("acme", "revise 1 {job} skills=RUST,sql,rust | Clerk").starts_with("revised 1\n")
    expect receive("ann") == ""
    expect send("acme", "revise 1 {job} skills=sql,rust | Clerk").starts_with("revised 1\n")
    expect receive("ann") == "revised 1 from=acme {terms}sql,rust | Clerk\n"
  })
}

test "seekers who subscribe while a posting is revised and closed hear a story that adds up" {
  with_server(() => {
    sign_in("acme")
    expect publish("acme", "{job} open=1d | Clerk") == 1
    requests: List<Text> = [
      "{acme_greeting}\nrevise 1 {job} | Typist",
      "{acme_greeting}\nclose 1",
      "subscribe",
      "subscribe",
    ]
    replies = simulate(only: [], () => tasks.map_index(4, i => send("client-{i}", requests[i])))

    expect replies[1] == "welcome acme\nclosed 1\n" and send("acme", "list") == "end\n"
    (clerk, typist) = ("1 from=acme {terms} | Clerk\n", "1 from=acme {terms} | Typist\n")
    stories: List<Text> = if replies[0] == "welcome acme\n{no_such_posting}" {
      ["", "posting {clerk}closed 1\n"]
    } else {
      ["", "posting {typist}closed 1\n", "posting {clerk}revised {typist}closed 1\n"]
    }

    for reply in replies[2..] { expect stories.any(story => reply == "subscribed\n{story}") }
  })
}

// ## The count of new readers

test "a revision isn't new to those who found the posting on subscribing" {
  with_server(() => {
    sign_in("acme")
    expect publish("acme", "{job} open=30d | Clerk") == 1
    for i in 0..9 {
      expect subscribe_and_read("york-{i}", "places=york")
        == ["posting 1 from=acme {terms} | Clerk"]
    }

    subscribe_group("leeds", 5, "places=leeds")
    expect send("acme", "revise 1 {job} remote=yes | Clerk")
      == "revised 1\nreach 14\nnew 5\n{report_ending}"
  })
}

test "a revision that's new to fewer than the minimum group withholds how many" {
  (settings, figure): (List<Str>, Str) = each(([], "withheld"), (["--min-group", "3"], "4"))
  with_server(settings, () => {
    subscribe_group("york", 8, "places=york")
    subscribe_group("leeds", 4, "places=leeds")
    sign_in("acme")
    expect publish("acme", "{job} open=30d | Clerk") == 1
    expect send("acme", "revise 1 {job} remote=yes | Clerk")
      == "revised 1\nreach 12\nnew {figure}\n{report_ending}"
  })
}

test "the reach less the new readers doesn't give away a small group who kept the posting" {
  with_server(() => {
    kept = each(0..=5)
    subscribe_group("york", Size(kept), "places=york")
    subscribe_group("leeds", Size(11 - kept), "places=leeds")
    sign_in("acme")
    expect publish("acme", "{job} open=30d | Clerk") == 1
    expect send("acme", "revise 1 {job} remote=yes | Clerk")
      == "revised 1\nreach 11\nnew {if kept == 5 { "6" } else { "withheld" }}\n{report_ending}"
  })
}

test "a seeker who has been cut off isn't counted as new, or as keeping the posting" {
  with_server(settings: ["--min-group", "2", "--daily-postings", "1202"], () => {
    kept = each(1, 2)
    subscribe_group("york", Size(kept), "places=york")
    subscribe_group("leeds", 3, "places=leeds")
    subscribe_group("stalled-york", 2, "skills=sql places=york")
    subscribe_group("stalled-leeds", 2, "skills=sql places=leeds")
    sign_in("acme")
    expect publish("acme", "{job} open=1d | Clerk") == 1
    publish_many("acme", 1200, "{job} remote=yes skills=sql | {"x".repeat(1000)}")

    expect send("acme", "revise 1 {job} remote=yes | Clerk")
      == "revised 1\nreach {kept + 3}\nnew {if kept == 2 { "3" } else { "withheld" }}\n{report_ending}"
  })
}

test "when two revisions race with a newcomer, just one counts each person that it's new to" {
  with_server(settings: ["--min-group", "2"], () => {
    subscribe_group("york", 2, "places=york")
    subscribe_group("leeds", 2, "places=leeds")
    sign_in("acme")
    expect publish("acme", "{job} open=1d | Clerk") == 1
    revision = "{acme_greeting}\nrevise 1 {job} remote=yes | Clerk"
    requests: List<Text> = [revision, revision, "subscribe places=leeds"]
    replies = simulate(only: [], () => tasks.map_index(3, i => send("client-{i}", requests[i])))

    // The first revision's reach says whether the newcomer was there for it.
    (first, second) = if replies[0].contains("new withheld") { (1, 0) } else { (0, 1) }
    expect replies[first].contains("\nreach 4\nnew 2\n")
      or replies[first].contains("\nreach 5\nnew 3\n")
    expect replies[second].contains("\nnew withheld\n")
    for seeker in ["leeds-0", "leeds-1"] { expect received_ids(seeker) == [1] }
    expect replies[2].count("posting 1 ") == 1
  })
}
