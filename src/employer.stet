// An employer's connection, from the moment that they present a token.
import semaphore
import shared_state
import tasks
import server/auth_throttle
import server/config
import server/listener
import server/rate
import ./board { Board, Posting }
import ./broker { Broker, Receipt, Shared }
import ./protocol
import ./report { MinGroup }

pub type DailyPostings = Int where 1 <= it <= 1_000_000

// What the operator has decided about employers.
pub data Policy { tokens: config.Tokens, min_group: MinGroup, daily_postings: DailyPostings }

// Has one permit, which all employers' connections share.
pub shared port Turns = semaphore.Semaphore

pub fn serve(edit connection: listener.Connection, token: Str, policy: Policy) {
  // Only the owner of a token can publish, and only under their own name.
  claim before publish(employer, _, used) {
    auth_throttle.verify_token_text(_, token, policy.tokens) returned :valid(employer)
      and identical(used, policy)
  }

  // **Privacy.** Nothing that's sent here depends on the subscribers, but for `publish`'s replies.
  claim never uses Shared except [publish]

  name = match auth_throttle.verify_token_text(connection.socket, token, policy.tokens) {
    :valid(owner) => owner
    :invalid => return connection.send("bye wrong token\n")
    :try_later => return connection.send("bye try later\n")
  }

  connection.send("welcome {name}\n")
  connection.idle_timeout = 10m
  loop {
    connection.mark_idle()
    line = connection.read_line(protocol.max_line_size)
    (command, text) = protocol.split_command(line) else {
      connection.send("error not printable text\n")
      continue
    }

    if command != "publish" { return connection.send("bye unknown command\n") }
    wait_for_turn()
    connection.send(publish(name, text, policy))
  }
}

// Lets seekers send what's queued between any two adverts, from whichever connections. Otherwise a
// burst could cut off one who is keeping up.
fn wait_for_turn() {
  semaphore.with_permit(Turns, () => { _ = tasks.sleep(0s) }) catch _ {
    fail listener.EndReason.draining  // Only a shutdown cancels a connection.
  }
}

// Returns the reply.
fn publish(name: Str, text: Str, policy: Policy) -> Text {
  // The subscribers are consulted at most once, after any refusal, and that gives the whole reply.
  claim never uses Shared except [submit, read_board]
  claim submit.calls.size <= 1
  claim every submit(_, _) returned receipt { result == protocol.format_receipt(receipt) }
  claim before submit(posting, min_group) {
    posting.employer == name
      and min_group == policy.min_group
      and rate.spend(_, name, 1) returned true
  }

  // **Harm.** A shutdown sends the seekers away, so an advert must never be accepted during one.
  claim before submit(_, _) { last listener.is_stopping() returned false }

  if listener.is_stopping() { return "error shutting down\n" }
  advert = protocol.parse_advert(text) catch e { return "error {e.reason}\n" }
  now = Clock.now()
  posting = read_board(postings => postings.draft(name, advert, now))

  // Every report says a little about the subscribers, so an employer can't have them without end.
  quota = rate.Rate { name: "postings", n: policy.daily_postings, per: 24h }
  if not rate.spend(quota, name, 1) { return "error daily quota reached\n" }

  protocol.format_receipt(submit(Frozen.of(posting), policy.min_group))
}

// `f` is given just the board, so what it returns can't depend on the subscribers.
fn read_board<T: Owned>(f: pure fn(Board) -> T) -> T {
  shared_state.read(Shared, state => f(state.board))
}

fn submit(posting: Frozen<Posting>, min_group: MinGroup) -> Receipt {
  claim shared_state.change.calls.size <= 1
  claim any Broker.publish(_, _, asked, minimum) returned receipt {
    asked == posting and minimum == min_group and identical(result, receipt)
  }

  shared_state.change(Shared, (state, tx) => state.publish(edit tx, posting, min_group))
}
