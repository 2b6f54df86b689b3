// The way to the broker that all connections share. A change is worked out on a draft, which may
// fail, as when memory is short. Saving it and making it are then one step, which can't be stopped
// halfway.
import shared_state { Draft, Request, Response, SharedState, Tx }
import ./broker { Broker }
import ./journal { Record, Saved }

pub data NotSaved {}

pub shared port Shared = Hub { handle, commit }

pub type Hub { state: SharedState<Broker> }

pub fn Hub.new(take state: SharedState<Broker>) -> Hub { Hub { state } }

fn Hub.handle(edit self, request: Request) -> Response<Broker> { @state.handle(request) }

// Returns false if the draft is out of date, and has to be worked out again.
fn Hub.commit(edit self, take draft: Draft<Broker>, record: Record?) -> Bool fails NotSaved {
  // **Harm.** What's saved is made, and what's made is saved, so a restart finds the same board.
  spec is_made = succeeds and result
  claim if record is some(change) { is_made == (Saved.save(change) returned true) }
  claim if is_made {
    identical(shared_state.current(@state), draft.new_state())
  } else {
    identical(@state, old @state)
  }

  shared_state.commit_with(edit @state, draft, () => {
    if record is some(change) and not Saved.save(change) { fail NotSaved {} }
  }) is not none
}

pub fn read<T: Owned>(f: pure fn(Broker) -> T) -> T {
  shared_state.read_with(request => Shared.handle(request), f)
}

// Makes a change that doesn't have to be saved first.
pub fn change<T: Owned>(f: pure fn(edit Broker, edit Tx) -> T) -> T {
  commit(none, f) catch _ { panic("there was nothing to save") }
}

// Saves the record and makes the change, or does neither.
pub fn save_and_change<T: Owned>(record: Record, f: pure fn(edit Broker, edit Tx) -> T) -> T
    fails NotSaved {
  claim before Shared.commit(_, saved) { saved == record }
  claim if succeeds { Shared.commit returned true }

  commit(record, f)
}

fn commit<T: Owned>(record: Record?, f: pure fn(edit Broker, edit Tx) -> T) -> T fails NotSaved {
  shared_state.change_with(
    request => Shared.handle(request),
    (draft, answer) => if Shared.commit(draft, record) { some(answer) } else { none },
    f,
  )
}
