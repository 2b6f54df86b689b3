// Each employer's daily quota.
import tasks
import server/scenarios { close, wait }
import ./helpers {
  acme_greeting, job, publish, publish_many, received_ids, send, sign_in, sign_in_again, subscribe,
  with_server,
}

with scenarios

test "each employer has a daily quota, which a refused advert doesn't use" {
  with_server(settings: ["--daily-postings", "1"], () => {
    subscribe("ann", "")
    for employer in ["acme", "globex"] { sign_in(employer) }
    expect send("acme", "publish | Clerk") == "error pay is required\n"
    expect publish("acme", "{job} | Clerk") == 1
    expect send("acme", "publish {job} | Clerk") == "error daily quota reached\n"
    expect publish("globex", "{job} | Clerk") == 2
    expect received_ids("ann") == [1, 2]

    wait(24h, jumps: 10)
    sign_in_again("acme")
    expect publish("acme", "{job} | Clerk") == 3
  })
}

test "the quota is 200 by default, and lasts for a whole day" {
  with_server(() => {
    sign_in("acme")
    replies = send("acme", List.filled(201, "publish {job} | Clerk").join("\n"))
    expect replies.count("published ") == 200
    expect replies.ends_with("end\nerror daily quota reached\n")

    close("acme")
    wait(24h - 1m, jumps: 10)
    sign_in("acme")
    expect send("acme", "publish {job} | Clerk") == "error daily quota reached\n"
  })
}

test "an employer's connections share one quota, even when they publish at once" {
  with_server(settings: ["--daily-postings", "2"], () => {
    subscribe("ann", "")
    request = "{acme_greeting}\npublish {job} | Clerk"
    replies = simulate(only: [], () => tasks.map_index(3, i => send("acme-{i}", request)))
    expect replies.count(reply => reply == "welcome acme\nerror daily quota reached\n") == 1
    expect received_ids("ann") == [1, 2]
  })
}

test "bad fields and too many open postings are refused ahead of the quota, and close uses none" {
  with_server(settings: ["--daily-postings", "1000"], () => {
    sign_in("acme")
    publish_many("acme", 1000, "{job} open=1d | Clerk")
    expect send("acme", "publish hours=40 place=york open=1d | Clerk") == "error pay is required\n"
    expect send("acme", "publish {job} open=1d | Clerk") == "error too many open postings\n"
    expect send("acme", "publish {job} | Clerk") == "error daily quota reached\n"
    expect send("acme", "close 1") == "closed 1\n"
    expect send("acme", "publish {job} open=1d | Clerk") == "error daily quota reached\n"
  })
}
