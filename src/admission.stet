// Decides whether a new seeker gets in. There are two limits, on the number of seekers and on the
// memory that their backlogs could come to need. Either one gets them `bye server full`.
import runtime
import server/listener
import ./backlog
import ./broker { SeekerId }
import ./hub
import ./matching { Profile }

// Subscribes the seeker, or returns none if there's no room for them.
pub fn admit(profile: Profile) -> SeekerId? {
  if not has_memory_for_newcomer() { return none }
  limit = max_seekers()
  hub.change((state, _) => state.subscribe(profile, limit))
}

// ## The number of seekers

// The listener works out from these how many connections fit. Past that, it says `bye server full`
// to any client, even an employer.
pub const connection_costs: listener.Options = listener.Options {
  files_per_connection: 0,
  memory_per_connection: 96 << 10,  // The largest profile takes about 80 KB in all.
}

// Seekers may stay for good, so a sixteenth of the connections is kept for employers and newcomers.
fn max_seekers() -> Int {
  connections = connection_costs.effective_max_connections()
  connections - connections.ceil_div(16)
}

// ## Memory

// Requests start to fail once memory is 75% full, so the backlogs may only take it to 70%.
const usable_tenths_of_memory = 7

// These were measured. The second is what a connection adds while it waits for its seeker to read.
const memory_per_notice = 20
const memory_for_sending = 32 << 10

fn has_memory_for_newcomer() -> Bool {
  limit = runtime.read(:memory_limit) else return true
  usable = limit / 10 * usable_tenths_of_memory

  // The first figure covers everything, but may be 10 ms old.
  used = max(runtime.read(:memory) else 0, runtime.read(:memory_long_lived) else 0)
  reserve = hub.read(state => {
    memory_to_reserve(state.seeker_count() + 1, state.board.open.size(), state.queued_count())
  })

  used + reserve <= usable
}

// How many more bytes the backlogs could come to need. `seekers` includes the newcomer, and the
// `queued` notices are in memory already.
fn memory_to_reserve(seekers: Int, open_postings: Int, queued: Int) -> Int {
  // The newcomer is sent every open posting, and each seeker falls as far behind as they may.
  postings = open_postings + seekers * broker.max_behind

  // Then everything that they have yet to read closes, including the batches that are being sent.
  closings = postings + queued + seekers * backlog.max_batch_size

  (postings + closings) * memory_per_notice + seekers * memory_for_sending
}

test memory_to_reserve {
  1, 0, 0      => 92_768
  3, 5000, 700 => 492_304
}
