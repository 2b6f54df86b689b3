// Closes postings when their time is up.
import tasks
import ./board { Board }
import ./broker { Broker }
import ./hub
import ./journal { Saved }

const check_interval = 500ms
const max_at_once = 1_000  // Seekers get to send in between, which keeps their queues short.

// Returns a time at which every posting on the board is still open. Call this before using the
// board, with no wait in between.
pub fn close_expired() -> Moment {
  // **Harm.** Anyone's request may call this, so it must only close what the board says is expired.
  claim before Broker.close(_, _, ids) {
    any Board.expired(_, _) returned found {
      every id in ids { found.has(id) }
    }
  }

  claim before Board.expired(_, time) { last Clock.now() returned now and time == now }
  claim any Clock.now() returned now { result == now }

  loop {
    now = Clock.now()
    expired = hub.read(state => state.board.expired(now))
    if expired.is_empty() { return now }

    batch = expired.first_items(max_at_once)
    hub.change((state, tx) => state.close(edit tx, batch))

    // Their time is up whether or not this is saved. It only matters if the clock is set back.
    _ = Saved.save(:closed(copy batch))
    if batch.size == expired.size { return now }
    _ = tasks.sleep(0s)
  }
}

// Closes them even if nobody is sending anything. It polls, since the clock may be set at any time.
pub fn keep_closing() {
  while tasks.sleep(check_interval) is :woke {
    tasks.isolated(() => { _ = close_expired() }) catch why {
      Log.line("couldn't close the postings whose time is up: {why}")
    }
  }
}
