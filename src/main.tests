// The operator's settings. The other tests of the whole server are in scenes/, by subject.
import server/scenarios { send_sigterm }
import ./scenes/helpers { job, send, sign_in, subscribe, subscribe_group, with_server }

with scenarios

test "the operator sets the minimum group size" {
  with_server(settings: ["--min-group", "2"], () => {
    subscribe("local", "")
    subscribe_group("distant", 2, "places=leeds")
    sign_in("acme")
    reply = send("acme", "publish {job} | Clerk").lines()
    expect reply[1..3] == ["reach withheld", "gain 2 remote=yes"]
  })
}

test "the server won't start with a minimum group of 1, which would withhold nothing" {
  with_server(() => {
    send_sigterm()
    refusal = scenarios.run_command("--listen 127.0.0.1:8090 --min-group 1")
    expect refusal.exit_code == 2 and refusal.stderr.contains("--min-group")
  })
}
