// These tests run the real main on a simulated network and clock.
import server/scenarios { checkpoint, send_sigterm, wait, write_bytes }

with scenarios

fn with_server(scenario: fn()) {
  scenarios.run(main, settings: ["--listen", "127.0.0.1:8090"], scenario)
}

// Sends a line on the named connection, which stays open, and returns what arrives within a second.
fn send(connection: Str, line: Str) -> Text {
  write_bytes(connection, "{line}\n", 1s).bytes().utf8_lossy()
}

fn receive(connection: Str) -> Text { write_bytes(connection, "", 1s).bytes().utf8_lossy() }

test "a seeker can correct a refused subscription, and subscribes once" {
  with_server(() => {
    expect send("ann", "subscribe skils=sql") == "error unknown field skils\n"
    expect send("ann", "subscribe skills=sql") == "subscribed\n"
    expect send("ann", "subscribe skills=rust") == "error already subscribed\n"
  })
}

test "a line that isn't a command closes the connection, and the lines after it aren't run" {
  with_server(() => {
    reply = write_bytes("stranger", "hello\nsubscribe\n", 1s)
    expect reply.bytes() == "bye unknown command\n"
    expect reply.is_closed()
    expect send("rambler", "x".repeat(20_000)) == "bye line too long\n"
  })
}

test "a silent seeker stays subscribed, and doesn't hold up a shutdown" {
  with_server(() => {
    expect send("ann", "subscribe") == "subscribed\n"
    wait(5m)
    expect receive("ann") == ""

    since = checkpoint()
    send_sigterm()
    expect since.exit_codes() == [0]
    elapsed_ms = checkpoint().at - since.at
    expect elapsed_ms < 1000
    expect receive("ann") == "bye shutting down\n"
  })
}
