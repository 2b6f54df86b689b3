// A job seeker's connection, from the moment that they subscribe.
import shared_state
import server/listener
import ./broker { SeekerId, Shared }
import ./matching { Profile }
import ./protocol

// However the connection ends, this is dropped, and the broker forgets the profile.
unique type Subscription { id: SeekerId } cleanup unsubscribe(id)

fn unsubscribe(id: SeekerId) {
  shared_state.change(Shared, (state, _) => state.unsubscribe(id))
}

pub fn serve(edit connection: listener.Connection, profile: Profile) {
  id = shared_state.change(Shared, (state, _) => state.subscribe(profile))
  subscription = Subscription { id }
  connection.send("subscribed\n")

  connection.idle_timeout = forever  // A seeker only listens. TCP keepalive drops a dead one.
  loop {
    outbox = shared_state.change(Shared, (state, _) => state.take_pending(subscription.id))
    for posting in outbox.postings { connection.send(protocol.format_posting(posting)) }
    if outbox.is_cut_off { return connection.send("bye too far behind\n") }

    connection.mark_idle()
    line = connection.read_line_or(
      protocol.max_line_size,
      broker.news_for(id),
      () => shared_state.read(Shared, state => state.has_pending(id)),
    )
    if line is not none { connection.send("error already subscribed\n") }
  }
}
