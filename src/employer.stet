// An employer's connection, from the moment that they present a token.
import shared_state
import tasks
import server/auth_throttle
import server/config
import server/listener
import server/rate
import ./broker { Shared }
import ./protocol
import ./report { MinGroup }

pub type DailyPostings = Int where 1 <= it <= 1_000_000

// What the operator has decided about employers.
pub data Policy { tokens: config.Tokens, min_group: MinGroup, daily_postings: DailyPostings }

pub fn serve(edit connection: listener.Connection, token: Str, policy: Policy) {
  name = match auth_throttle.verify_token_text(connection.socket, token, policy.tokens) {
    :valid(owner) => owner
    :invalid => return connection.send("bye wrong token\n")
    :try_later => return connection.send("bye try later\n")
  }

  connection.send("welcome {name}\n")
  connection.idle_timeout = 10m
  loop {
    connection.mark_idle()
    line = connection.read_line(protocol.max_line_size)
    (command, text) =
      protocol.split_command(line) else return connection.send("bye not printable text\n")
    if command != "publish" { return connection.send("bye unknown command\n") }
    connection.send(publish(name, text, policy))

    // Let seekers send what's queued, or a burst of postings could cut off one who is keeping up.
    _ = tasks.sleep(0s)
  }
}

// Returns the reply.
fn publish(name: Str, text: Str, policy: Policy) -> Text {
  advert = protocol.parse_advert(text) catch e { return "error {e.reason}\n" }

  // Every report says a little about the subscribers, so an employer can't have them without end.
  quota = rate.Rate { name: "postings", n: policy.daily_postings, per: 24h }
  if not rate.spend(quota, name, 1) { return "error daily quota reached\n" }

  receipt = shared_state.change(
    Shared,
    (state, tx) => state.publish(edit tx, name, advert, policy.min_group),
  )
  protocol.format_receipt(receipt)
}
