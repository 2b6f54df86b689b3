// A job seeker's connection, from the moment that they subscribe.
import shared_state
import server/listener
import ./broker { SeekerId, Shared }
import ./matching { Profile }
import ./protocol

// However the connection ends, this is dropped, and the broker forgets the profile.
unique type Subscription { id: SeekerId } cleanup unsubscribe(id)

fn unsubscribe(id: SeekerId) {
  shared_state.change(Shared, (state, _) => state.unsubscribe(id))
}

pub fn serve(edit connection: listener.Connection, profile: Profile) {
  id = shared_state.change(Shared, (state, _) => state.subscribe(profile))
  _subscription = Subscription { id }
  connection.send("subscribed\n")

  connection.idle_timeout = forever  // A seeker only listens. TCP keepalive drops a dead one.
  loop {
    connection.mark_idle()
    _ = connection.read_line(protocol.max_line_size)
    connection.send("error already subscribed\n")
  }
}
