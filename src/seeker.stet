// A job seeker's connection, from the moment that they subscribe.
import server/listener
import server/rate
import ./admission
import ./backlog { Backlog }
import ./broker { SeekerId }
import ./expiry
import ./hub
import ./matching { Profile }
import ./protocol

const write_size = 8 << 10

// The network shows a reader's progress in steps of up to 360 KB, so a slow one looks stopped for
// minutes at a time.
const stall_limit = 10m

// However the connection ends, this is dropped, and the broker forgets the profile.
unique type Subscription { id: SeekerId } cleanup unsubscribe(id)

fn unsubscribe(id: SeekerId) -> Backlog { hub.change((state, _) => state.unsubscribe(id)) }

pub fn serve(edit connection: listener.Connection, profile: Profile) {
  claim never uses listener.Connection.send except [send, turn_away]

  _ = expiry.close_expired()
  id = admission.admit(profile) else return turn_away(edit connection)
  subscription = Subscription { id }
  connection.write_timeout = stall_limit
  send(edit connection, "subscribed\n")

  push_notices(edit connection, subscription.id) catch reason {
    // Employers were told that these had reached the seeker, who may well be reading still. A
    // shutdown has canceled this task, so it can only send as a cleanup.
    owed = unsubscribe(subscription.id)
    if reason is not :aborted { as_cleanup(() => send_notices(edit connection, owed)) }
    fail reason
  }
}

fn turn_away(edit connection: listener.Connection) {
  if may_log("full") {
    count = hub.read(state => state.seeker_count())
    Log.line("full at {count} seekers. For more, raise the limits on memory and open files")
  }

  connection.send("bye server full\n")
}

// A stall fails just as a reset does, so it's known by how long it took.
fn send(edit connection: listener.Connection, lines: Str) {
  since = Clock.monotonic()
  {
    connection.send(lines)
    connection.flush()
  } catch reason {
    if Clock.monotonic() - since >= stall_limit and may_log("stalled") {
      Log.line("dropped a stalled seeker, since nothing could be sent to them for ten minutes")
    }

    fail reason
  }
}

// Each topic is logged at most once a minute.
fn may_log(topic: Str) -> Bool {
  rate.spend(rate.Rate { name: "log", n: 1, per: 1m }, topic, 1)
}

// Lines are gathered, since a write for each would make a long queue slow to send.
fn send_notices(edit connection: listener.Connection, batch: Backlog) {
  var lines = ""
  for at in 0..batch.size() {
    lines.add(protocol.format_notice(batch.at(at)))
    if lines.size >= write_size or at == batch.size() - 1 {
      send(edit connection, replace(edit lines, ""))
    }
  }

  connection.mark_idle()
}

// Sends each notice as it's queued, and only returns if the seeker is cut off.
fn push_notices(edit connection: listener.Connection, id: SeekerId) {
  connection.idle_timeout = forever  // A seeker only listens. TCP keepalive drops a dead one.
  var owes_reply = false
  loop {
    batch = hub.change((state, _) => state.take_batch(id))
    send_notices(edit connection, batch.notices)
    if batch.is_cut_off { return send(edit connection, "bye too far behind\n") }

    // The rest goes before any reply.
    if batch.notices.size() == backlog.max_batch_size { continue }

    if owes_reply {
      send(edit connection, "error already subscribed\n")
      connection.mark_idle()
    }

    line = connection.read_line_or(
      protocol.max_line_size,
      broker.news_for(id),
      () => hub.read(state => state.has_backlog(id)),
    )

    // A line can be read while notices are waiting, so the reply has to wait for the next batch.
    owes_reply = line is not none
  }
}
