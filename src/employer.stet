// An employer's connection, from the moment that they present a token.
import semaphore
import tasks
import server/auth_throttle
import server/config
import server/listener
import server/rate
import ./board { Board, Posting }
import ./broker { Broker, Receipt }
import ./expiry
import ./fields { Invalid }
import ./hub { NotSaved, Shared }
import ./journal
import ./protocol
import ./quota { DailyPostings }
import ./report { MinGroup }

// What the operator has decided about employers.
pub data Policy { tokens: config.Tokens, min_group: MinGroup, daily_postings: DailyPostings }

// Has one permit, which all employers' connections share.
pub shared port Turns = semaphore.Semaphore

type Command = publish | revise | report | close | list

pub fn serve(edit connection: listener.Connection, token: Str, policy: Policy) {
  // Only the owner of a token can do anything, and only under their own name.
  claim before answer(_, employer, _, _, used) {
    auth_throttle.verify_token_text(_, token, policy.tokens) returned :valid(employer)
      and identical(used, policy)
  }

  // **Privacy.** Nothing that's sent here depends on the subscribers, but for `answer`'s replies.
  claim never uses Shared except [answer]

  name = match auth_throttle.verify_token_text(connection.socket, token, policy.tokens) {
    :valid(owner) => owner
    :invalid => return connection.send("bye wrong token\n")
    :try_later => return connection.send("bye try later\n")
  }

  connection.send("welcome {name}\n")
  connection.idle_timeout = 10m
  loop {
    connection.mark_idle()
    line = connection.read_line(protocol.max_line_size)
    (word, text) = protocol.split_command(line) else {
      connection.send("error not printable text\n")
      continue
    }

    command = Command.from_name(word) else return connection.send("bye unknown command\n")
    wait_for_turn()
    answer(edit connection, name, command, text, policy) catch e {
      match e {
        Invalid(refusal) => connection.send("error {refusal.reason}\n")
        NotSaved(_) => connection.send("error not saved\n")
        listener.EndReason(ended) => fail ended
      }
    }
  }
}

// Lets seekers send what's queued between any two adverts, from whichever connections. Otherwise a
// burst could cut off one who is keeping up.
fn wait_for_turn() {
  semaphore.with_permit(Turns, () => { _ = tasks.sleep(0s) }) catch _ {
    fail listener.EndReason.draining  // Only a shutdown cancels a connection.
  }
}

// The board has given out this number for a new posting.
spec fn is_new(id: Int) -> Bool {
  any Board.draft(_, _, _, _) returned some(draft) { draft.id == id }
}

// The board has said that this open posting is the employer's.
spec fn is_own(name: Str, id: Int) -> Bool {
  any Board.find(_, employer, asked) returned some(_) { employer == name and asked == id }
}

// The employer's quota was found to have some left.
spec fn has_quota(name: Str) -> Bool {
  any rate.remaining(_, key) returned left { key == name and left.n >= 1 }
}

// Sends the reply, or fails with the reason for refusing.
fn answer(
  edit connection: listener.Connection,
  name: Str,
  command: Command,
  text: Str,
  policy: Policy,
) {
  claim publish.calls.size <= 1
  claim before publish(word, draft, used) {
    draft.employer == name
      and identical(used, policy)
      and word == if command is :revise { "revised" } else { "published" }
  }

  claim before report_on(employer, _, used) { employer == name and identical(used, policy) }
  claim before close(employer, _) { employer == name }
  claim before Board.owned_by(_, employer) { employer == name }
  claim never uses Shared except [publish, report_on, close, read_board, expiry.close_expired]

  // **Harm.** A shutdown sends the seekers away, so an advert must never be accepted during one.
  claim before submit(_, _) { last listener.is_stopping() returned false }
  claim before consult(_, _) { last listener.is_stopping() returned false }
  claim before withdraw(_) { last listener.is_stopping() returned false }

  // **Harm.** No other employer can revise, close or get a report on a posting.
  claim before submit(posting, _) { is_new(posting.id) or is_own(name, posting.id) }
  claim before consult(posting, _) { is_own(name, posting.id) }
  claim before withdraw(id) { is_own(name, id) }

  now = expiry.close_expired()
  if listener.is_stopping() { fail Invalid { reason: "shutting down" } }
  match command {
    :publish => connection.send(publish("published", draft_new(name, text, now), policy))
    :revise => connection.send(publish("revised", draft_revision(name, text, now), policy))
    :report => connection.send(report_on(name, text, policy))
    :close => connection.send(close(name, text))
    :list => list(edit connection, name, text)
  }
}

// ## Commands

// Returns the posting that a `publish` asks for.
fn draft_new(name: Str, text: Str, now: Moment) -> Posting {
  advert = protocol.parse_advert(text)
  read_board(postings => postings.draft(name, advert, now))
    else fail Invalid { reason: "too many open postings" }
}

// Returns the posting that a `revise` asks for.
fn draft_revision(name: Str, text: Str, now: Moment) -> Posting {
  (current, rest) = find_own(name, text)
  board.revised(current, protocol.parse_advert(rest), now)
}

// Publishes either kind of draft, and returns the reply, which begins with `word`.
fn publish(word: Str, take draft: Posting, policy: Policy) -> Text {
  // The subscribers are consulted at most once, after any refusal, and that gives the whole reply.
  claim never uses Shared except [submit]
  claim submit.calls.size <= 1
  claim every submit(_, _) returned receipt {
    succeeds and result == protocol.format_receipt(word, receipt)
  }

  spec name = (old draft).employer
  claim before submit(posting, min_group) {
    posting.employer == name and min_group == policy.min_group and has_quota(name)
  }

  claim after submit(_, _) returned _ { rate.spend(_, name, 1) returned true }

  posting = Frozen.of(draft)
  receipt = quota.charge_for(
    posting.employer,
    policy.daily_postings,
    () => submit(posting, policy.min_group),
  )
  protocol.format_receipt(word, receipt)
}

fn report_on(name: Str, text: Str, policy: Policy) -> Text {
  claim never uses Shared except [consult, read_board]
  claim consult.calls.size <= 1
  claim every consult(_, _) returned receipt {
    succeeds and result == protocol.format_receipt("report", receipt)
  }

  claim before consult(posting, min_group) {
    posting.employer == name
      and min_group == policy.min_group
      and rate.spend(_, name, 1) returned true
  }

  (posting, rest) = find_own(name, text)
  protocol.check_no_fields(rest)
  quota.charge(name, policy.daily_postings)
  protocol.format_receipt("report", consult(posting, policy.min_group))
}

fn close(name: Str, text: Str) -> Text {
  // The reply doesn't depend on the subscribers, since `withdraw` returns nothing.
  claim never uses Shared except [withdraw, read_board]

  (posting, rest) = find_own(name, text)
  protocol.check_no_fields(rest)
  withdraw(posting.id)
  "closed {posting.id}\n"
}

// Returns the open posting that a request begins by naming, and the rest of the request.
fn find_own(name: Str, text: Str) -> (Frozen<Posting>, Str) {
  claim if succeeds { result.0.employer == name }

  (id, rest) = protocol.split_id(text)
  posting = read_board(postings => postings.find(name, try id))
    else fail Invalid { reason: "no such open posting" }
  (posting, rest)
}

// The whole list can take megabytes, so it's sent a line at a time.
fn list(edit connection: listener.Connection, name: Str, text: Str) {
  protocol.check_no_fields(text)
  for posting in read_board(postings => postings.owned_by(name)) {
    connection.send(protocol.format_listed(posting))
  }

  connection.send("end\n")
}

// ## The only ways to the broker

// `f` is given just the board, so what it returns can't depend on the subscribers.
fn read_board<T: Owned>(f: pure fn(Board) -> T) -> T { hub.read(state => f(state.board)) }

fn submit(posting: Frozen<Posting>, min_group: MinGroup) -> Receipt {
  claim hub.save_and_change.calls.size <= 1
  claim any Broker.publish(_, _, asked, minimum) returned receipt {
    asked == posting and minimum == min_group and (fails or identical(result, receipt))
  }

  // **Harm.** Neither the seekers nor the employer hear of a change unless it has been saved.
  claim never uses Shared except [hub.save_and_change]
  claim before hub.save_and_change(saved, _) { saved == journal.record_of(posting) }
  claim if succeeds { hub.save_and_change returned _ }

  record = journal.record_of(posting)
  hub.save_and_change(record, (state, tx) => state.publish(edit tx, posting, min_group))
}

fn consult(posting: Posting, min_group: MinGroup) -> Receipt {
  claim any Broker.report_on(_, asked, minimum) returned receipt {
    asked == posting and minimum == min_group and identical(result, receipt)
  }

  hub.read(state => state.report_on(posting, min_group))
}

fn withdraw(id: Int) {
  claim before Broker.close(_, _, ids) { ids == [id] }

  // **Harm.** Nobody hears of a closing unless it has been saved.
  claim never uses Shared except [hub.save_and_change]
  claim before hub.save_and_change(saved, _) { saved is :closed(ids) and ids == [id] }
  claim if succeeds { hub.save_and_change returned _ }

  hub.save_and_change(:closed([id]), (state, tx) => state.close(edit tx, [id]))
}
