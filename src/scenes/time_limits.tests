// How long each kind of client may be silent.
import server/scenarios { wait, write_bytes }
import ./helpers {
  acme_greeting, job, publish, receive, received_ids, send, sign_in, subscribe, with_server,
}

with scenarios

// Expects the connection to stay open until just before `limit` from now, and to be closed by then.
fn expect_idle_limit(connection: Str, limit: Duration) {
  wait(limit - 3s)
  early = write_bytes(connection, "", 1s)
  expect early.bytes() == "" and not early.is_closed()

  late = write_bytes(connection, "", 3s)
  expect late.bytes() == "bye idle too long\n" and late.is_closed()
}

test "a client who hasn't subscribed or signed in may be silent for a minute" {
  with_server(() => {
    expect receive("mute") == ""
    expect_idle_limit("mute", 59s)

    for _ in 0..2 {
      wait(50s)
      expect send("ann", "subscribe skils=sql") == "error unknown field skils\n"
    }

    expect_idle_limit("ann", 1m)
  })
}

test "an employer may be silent for ten minutes after each line" {
  with_server(() => {
    sign_in("acme")
    if each(false, true) {
      wait(9m)
      expect publish("acme", "{job} | Clerk") == 1
    }

    expect_idle_limit("acme", 10m)
  })
}

test "anyone who stops partway through a line has a minute to go on" {
  with_server(() => {
    greeting = each("", "subscribe\n", "{acme_greeting}\n")
    _ = write_bytes("slow", greeting, 1s)
    expect write_bytes("slow", "pub", 1s).bytes() == ""
    expect_idle_limit("slow", 59s)
  })
}

test "a seeker who has been silent for a month still gets postings" {
  with_server(() => {
    subscribe("ann", "")
    wait(24h * 30, jumps: 10)
    sign_in("acme")
    expect publish("acme", "{job} | Clerk") == 1
    expect received_ids("ann") == [1]
  })
}
