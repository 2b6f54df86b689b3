// The state that all connections share. Profiles go in, and no public function gives one back.
import shared_state { SharedState, Table, Tx, Visitor }
import tasks
import ./board { Board, Posting }
import ./matching { Profile }
import ./report { MinGroup, Report }

const max_pending = 1_000  // A seeker who falls this many postings behind is cut off.
pub const max_batch_size = 1_000
const posting_queued = tasks.Notify.new()

pub type SeekerId = distinct Int

pub data Receipt { posting_id: Int, report: Report }

// What a seeker's connection has yet to send, oldest first. Once a seeker is cut off, they still
// get what they were counted for, but they aren't sent or counted for anything more.
pub data Outbox { postings: List<Frozen<Posting>> = [], is_cut_off: Bool = false }

// `behind` counts the postings that have been published to them since their connection last took a
// batch. Those that were open when they subscribed aren't counted, since there may be any number.
type Subscriber { profile: Frozen<Profile>, outbox: Outbox, behind: Int = 0 }
  // **Harm.** Nothing is ever waiting to go to a seeker whom it doesn't match.
  claim every posting in @outbox.postings { matching.is_match(posting.offer, @profile) }

// A subscriber before and after a posting is tried on them. If it matches, it joins the end of
// their queue, and they're cut off if that puts them 1,000 behind. Nothing else changes.
spec fn was_tried(posting: Posting, before: Subscriber, after: Subscriber) -> Bool {
  if not matching.is_match(posting.offer, before.profile) { return identical(after, before) }

  identical(after.profile, before.profile)
    and after.outbox.postings == before.outbox.postings + [Frozen.of(posting)]
    and after.behind == before.behind + 1
    and after.outbox.is_cut_off == (before.outbox.is_cut_off or after.behind >= 1_000)
}

// Returns whether the posting was queued.
fn Subscriber.queue_if_match(edit self, posting: Frozen<Posting>) -> Bool {
  claim result == matching.is_match(posting.offer, @profile)
  claim was_tried(posting, old self, self)

  if not matching.is_match(posting.offer, @profile) { return false }
  @outbox.postings.push(posting)
  @behind += 1
  if @behind >= max_pending { @outbox.is_cut_off = true }
  true
}

// The batch is the first 1,000 of the queue, or all of it, and the rest stays. A seeker isn't told
// that they're cut off until they have everything.
spec fn was_taken(batch: Outbox, before: Subscriber, after: Subscriber) -> Bool {
  identical(batch.postings + after.outbox.postings, before.outbox.postings)
    and batch.postings.size == min(before.outbox.postings.size, 1_000)
    and batch.is_cut_off == (before.outbox.is_cut_off and after.outbox.postings.is_empty())
    and after.behind == 0
    and after.outbox.is_cut_off == before.outbox.is_cut_off
    and identical(after.profile, before.profile)
}

// A long queue goes in batches, so that reading one that's long from the start counts as keeping
// up.
fn Subscriber.take_pending(edit self) -> Outbox {
  claim was_taken(result, old self, self)

  rest = @outbox.postings.split_off(min(@outbox.postings.size, max_batch_size))
  @behind = 0
  is_cut_off = @outbox.is_cut_off and rest.is_empty()
  Outbox { postings: replace(edit @outbox.postings, rest), is_cut_off }
}

pub shared port Shared = SharedState<Broker>

pub type Broker {
  subscribers: Table<SeekerId, Subscriber> = Table(),
  last_seeker_id: Int = 0,
  pub readonly board: Board = Board(),
}
  // **Harm.** A newcomer is never given an id that's in use, which would take over someone's queue.
  claim every id: SeekerId {
    if @subscribers.has(id) { Int(id) <= @last_seeker_id }
  }

fn Broker.visit_tables(edit self, edit visitor: Visitor) {
  @subscribers.visit(edit visitor)
  @board.visit_tables(edit visitor)
}

pub fn new() -> SharedState<Broker> { shared_state.new(Broker {}, Broker.visit_tables) }

// ## Seekers

spec fn changes_only(id: SeekerId, before: Broker, after: Broker) -> Bool {
  identical(after.board, before.board) and every other: SeekerId {
    other == id or identical(after.subscribers.get(other), before.subscribers.get(other))
  }
}

// Queues the open postings that suit the seeker. Returns none if there's no room.
pub fn Broker.subscribe(edit self, take profile: Profile, max_seekers: Int) -> SeekerId? {
  claim (result is none) == ((old @subscribers).size() >= max_seekers)
  claim if result is some(id) {
    not (old @subscribers).has(id)
      and changes_only(id, old self, self)
      and @subscribers.get(id) is some(added)
      and identical(added.profile, Frozen.of(old profile))
      and identical(added.outbox.postings, @open_to(old profile))
      and added.behind == 0
      and not added.outbox.is_cut_off
  } else {
    identical(self, old self)
  }

  if @subscribers.size() >= max_seekers { return none }
  @last_seeker_id += 1
  id = SeekerId(@last_seeker_id)
  outbox = Outbox { postings: @open_to(profile) }
  @subscribers.put(id, Subscriber { profile: Frozen.of(profile), outbox })
  id
}

fn Broker.open_to(self, profile: Profile) -> List<Frozen<Posting>> {
  @board.postings_where(posting => matching.is_match(posting.offer, profile))
}

// Returns the postings that were still queued, which the seeker has been counted for.
pub fn Broker.unsubscribe(edit self, id: SeekerId) -> List<Frozen<Posting>> {
  claim not @subscribers.has(id) and changes_only(id, old self, self)
  claim if (old @subscribers).get(id) is some(before) {
    identical(result, before.outbox.postings)
  } else {
    result.is_empty()
  }

  subscriber = @subscribers.get(id) else return []
  postings = subscriber.outbox.postings
  @subscribers.remove(id)
  postings
}

// This is woken whenever a posting is queued for the seeker.
pub fn news_for(id: SeekerId) -> tasks.Notify { posting_queued.derive(Int(id)) }

fn wake(edit tx: Tx, id: SeekerId) { tx.wake_all(news_for(id)) }

spec fn Broker.backlog_size(self, id: SeekerId) -> Int {
  if @subscribers.get(id) is some(subscriber) { subscriber.outbox.postings.size } else { 0 }
}

pub fn Broker.has_pending(self, id: SeekerId) -> Bool {
  claim result == (@backlog_size(id) > 0)

  not @subscribers.at(id).outbox.postings.is_empty()
}

pub fn Broker.take_pending(edit self, id: SeekerId) -> Outbox {
  // A seeker gets their own queue, in order, and can't get any of it again.
  claim (old @subscribers).get(id) is some(before)
    and @subscribers.get(id) is some(after)
    and was_taken(result, before, after)
  claim changes_only(id, old self, self)

  @subscribers.at_to_edit(id).take_pending()
}

// ## Employers

spec fn Broker.is_in_audience(self, id: SeekerId) -> Bool {
  @subscribers.get(id) is some(subscriber) and not subscriber.outbox.is_cut_off
}

// Lists every subscriber who hasn't been cut off, once each.
fn Broker.audience(self) -> List<SeekerId> {
  claim every id in result { @is_in_audience(id) }
  claim every id: SeekerId {
    if @is_in_audience(id) { result.has(id) }
  }

  claim result.all_distinct(id => id)

  ids = @subscribers.keys_where((_, subscriber) => not subscriber.outbox.is_cut_off)
  prove every id in ids { @is_in_audience(id) }
  prove every id: SeekerId {
    if @is_in_audience(id) { ids.has(id) }
  }

  Set.of(ids).keys()  // A Table doesn't claim to list each key just once, but a Set does.
}

fn Broker.profiles_of(self, ids: [SeekerId]) -> List<Frozen<Profile>> {
  proved require every id in ids { @subscribers.has(id) }

  claim result.size == ids.size
  claim every at, id in ids { identical(result[at], @subscribers.at(id).profile) }

  ids.map(id => @subscribers.at(id).profile)
}

// Queues a posting for every subscriber that it matches, and reports on those same subscribers.
pub fn Broker.publish(
  edit self,
  edit tx: Tx,
  posting: Frozen<Posting>,
  min_group: MinGroup,
) -> Receipt {
  claim result.posting_id == posting.id and board.was_put(posting, old @board, @board)

  // **Delivery.** The advert is tried once on everyone in the audience, and nobody else is touched.
  claim every id: SeekerId {
    if (old self).is_in_audience(id) {
      @subscribers.get(id) is some(after) and was_tried(posting, (old @subscribers).at(id), after)
    } else {
      identical(@subscribers.get(id), (old @subscribers).get(id))
    }
  }

  // Each seeker's connection is woken to send it.
  claim if succeeds {
    every id in (old self).audience() {
      if matching.is_match(posting.offer, (old @subscribers).at(id).profile) { wake(_, id) called }
    }
  }

  // The report is about that same audience.
  claim result.report == report.make(
    posting.offer,
    posting.raise,
    (old self).profiles_of((old self).audience()),
    min_group,
  )

  // **Harm.** The employer is never told of a reader who was sent nothing, or the other way round.
  claim report.tells(
    result.report.reach,
    (old self).audience().count(id => @backlog_size(id) > (old self).backlog_size(id)),
    min_group,
  )

  Posting { offer, raise, .. } = posting
  audience = @audience()
  profiles = @profiles_of(audience)
  @board.put(posting)
  for at, id in audience {
    invariant every other: SeekerId {
      if audience[..at].has(other) {
        @subscribers.get(other) is some(after)
          and was_tried(posting, (old @subscribers).at(other), after)
      } else {
        identical(@subscribers.get(other), (old @subscribers).get(other))
      }
    }

    invariant every done in audience[..at] {
      if matching.is_match(offer, (old @subscribers).at(done).profile) { wake(_, done) called }
    }

    if @subscribers.at_to_edit(id).queue_if_match(posting) { wake(edit tx, id) }
  }

  Receipt { posting_id: posting.id, report: report.make(offer, raise, profiles, min_group) }
}

// Two brokers would show the same figures for this posting.
spec fn have_same_figures(a: Broker, b: Broker, posting: Posting, min_group: MinGroup) -> Bool {
  report.have_same_figures(
    posting.offer,
    posting.raise,
    a.profiles_of(a.audience()),
    b.profiles_of(b.audience()),
    min_group,
  )
}

// **Harm.** Whoever is subscribed, the same figures give the employer the very same receipt.
// Nothing calls this, since it's only here to be proved.
pub fn keeps_profiles_secret(
  edit a: Broker,
  edit b: Broker,
  edit tx: Tx,
  posting: Frozen<Posting>,
  min_group: MinGroup,
) -> ProofOnly<Bool> fails nothing {
  claim result

  first = a.publish(edit tx, posting, min_group)
  second = b.publish(edit tx, posting, min_group)
  spec profiles_a = (old a).profiles_of((old a).audience())
  spec profiles_b = (old b).profiles_of((old b).audience())
  prove if have_same_figures(old a, old b, posting, min_group) {
    first.report == second.report
  } by {
    report.tells_only_its_figures(posting.offer, posting.raise, profiles_a, profiles_b, min_group)
  }

  proof_only(if have_same_figures(old a, old b, posting, min_group) { identical(first, second) })
}
