// The state that all connections share. Profiles go in, and no public function gives one back.
import shared_state { SharedState, Table, Tx, Visitor }
import tasks
import ./matching { Offer, Percent, Profile }
import ./report { MinGroup, Report }

const max_pending = 1_000  // A seeker who falls this many postings behind is cut off.
const posting_queued = tasks.Notify.new()

pub type SeekerId = distinct Int

// What an employer asks to have published. `raise` is the pay rise that they want a gain for, and
// seekers aren't shown it.
pub data Advert { offer: Offer, description: Text, raise: Percent }

pub data Posting { id: Int, employer: Text, offer: Offer, description: Text }

pub data Receipt { posting_id: Int, report: Report }

// What a seeker's connection has yet to send, oldest first. Once a seeker is cut off, they still
// get what they were counted for, but they aren't sent or counted for anything more.
pub data Outbox { postings: List<Frozen<Posting>> = [], is_cut_off: Bool = false }

type Subscriber { profile: Frozen<Profile>, outbox: Outbox = Outbox {} }
  // **Harm.** Nothing is ever waiting to go to a seeker whom it doesn't match.
  claim every posting in @outbox.postings { matching.is_match(posting.offer, @profile) }

// Returns whether the posting was queued.
fn Subscriber.queue_if_match(edit self, posting: Frozen<Posting>) -> Bool {
  claim result == matching.is_match(posting.offer, @profile)
  claim @outbox.postings
    == if result { old @outbox.postings + [posting] } else { old @outbox.postings }

  if not matching.is_match(posting.offer, @profile) { return false }
  @outbox.postings.push(posting)
  if @outbox.postings.size >= max_pending { @outbox.is_cut_off = true }
  true
}

fn Subscriber.take_pending(edit self) -> Outbox {
  claim identical(result, old @outbox) and @outbox.postings.is_empty()

  Outbox { postings: replace(edit @outbox.postings, []), is_cut_off: @outbox.is_cut_off }
}

pub shared port Shared = SharedState<Broker>

pub type Broker {
  subscribers: Table<SeekerId, Subscriber> = Table(),
  last_seeker_id: Int = 0,
  last_posting_id: Int = 0,
}

fn Broker.visit_tables(edit self, edit visitor: Visitor) { @subscribers.visit(edit visitor) }

pub fn new() -> SharedState<Broker> { shared_state.new(Broker {}, Broker.visit_tables) }

// ## Seekers

pub fn Broker.subscribe(edit self, take profile: Profile) -> SeekerId {
  @last_seeker_id += 1
  id = SeekerId(@last_seeker_id)
  @subscribers.put(id, Subscriber { profile: Frozen.of(profile) })
  id
}

pub fn Broker.unsubscribe(edit self, id: SeekerId) { @subscribers.remove(id) }

// This is woken whenever a posting is queued for the seeker.
pub fn news_for(id: SeekerId) -> tasks.Notify { posting_queued.derive(Int(id)) }

pub fn Broker.has_pending(self, id: SeekerId) -> Bool {
  not @subscribers.at(id).outbox.postings.is_empty()
}

pub fn Broker.take_pending(edit self, id: SeekerId) -> Outbox {
  @subscribers.at_to_edit(id).take_pending()
}

// ## Employers

// Queues a posting for every subscriber that it matches, and reports on those same subscribers.
pub fn Broker.publish(
  edit self,
  edit tx: Tx,
  employer: Str,
  advert: Advert,
  min_group: MinGroup,
) -> Receipt {
  Advert { offer, description, raise } = advert
  audience = @subscribers.keys_where((_, subscriber) => not subscriber.outbox.is_cut_off)
  profiles = audience.map(id => @subscribers.at(id).profile)
  @last_posting_id += 1
  posting = Frozen.of(Posting { id: @last_posting_id, employer, offer, description })
  for id in audience {
    if @subscribers.at_to_edit(id).queue_if_match(posting) { tx.wake_all(news_for(id)) }
  }

  Receipt { posting_id: posting.id, report: report.make(offer, raise, profiles, min_group) }
}
