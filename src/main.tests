// The operator's settings. The other tests of the whole server are in scenes/, by subject.
import server/scenarios { checkpoint, send_sigterm, start }
import ./scenes/helpers {
  acme_greeting, acme_token, job, secret, send, sign_in, subscribe, subscribe_group, with_server,
}

with scenarios

test "the operator sets the minimum group size" {
  with_server(settings: ["--min-group", "2"], () => {
    subscribe("local", "")
    subscribe_group("distant", 2, "places=leeds")
    sign_in("acme")
    reply = send("acme", "publish {job} | Clerk").lines()
    expect reply[1..3] == ["reach withheld", "gain 2 remote=yes"]
  })
}

test "the server won't start with a minimum group of 1, which would withhold nothing" {
  with_server(() => {
    send_sigterm()
    refusal = scenarios.run_command("--listen 127.0.0.1:8090 --min-group 1")
    expect refusal.exit_code == 2 and refusal.stderr.contains("--min-group")
  })
}

fn start_with_employer(name: Str) {
  start(["EMPLOYER_TOKENS={name}:{acme_token}", "--listen", "127.0.0.1:8090"])
}

test "an employer's name is a single word of up to 64 bytes" {
  with_server(() => {
    send_sigterm()
    since = checkpoint()
    start_with_employer(each<Text>("acme ltd", "a".repeat(65)))
    expect since.exit_codes() == [2]
    expect since.was_logged("isn't a single word of up to 64 bytes")
    expect not since.was_logged(secret)

    longest = "a".repeat(64)
    start_with_employer(longest)
    expect send("employer", acme_greeting) == "welcome {longest}\n"
  })
}
