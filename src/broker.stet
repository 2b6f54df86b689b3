// The state that all connections share. Profiles go in, and no public function gives one back.
import shared_state { SharedState, Table, Tx, Visitor }
import tasks
import ./backlog { Backlog }
import ./board { Board, Posting }
import ./matching { Profile }
import ./notices { Change, Notice }
import ./report { Figure, MinGroup, Report }
import ./tables

part broker_proofs

pub const max_behind = 1_000  // A seeker is cut off when their `behind` reaches this.
const notice_queued = tasks.Notify.new()

pub type SeekerId = distinct Int

// Only the receipt for a revision has `newly_reached`.
pub data Receipt { posting_id: Int, report: Report, newly_reached: Figure? = none }

// What a seeker's connection is to send next, oldest first, and whether that's all they'll get.
pub data Batch { notices: Backlog, is_cut_off: Bool }

// `behind` counts what has been queued since their connection last took a batch. It leaves out the
// postings that were open when they subscribed, and closings, since any number of those may come at
// once. Each closing follows a posting, so they can't pile up without end.
//
// Once a seeker is cut off, they still get what they were counted for, but they aren't sent or
// counted for anything more.
type Subscriber {
  profile: Frozen<Profile>,
  backlog: Backlog,
  behind: Int = 0,
  is_cut_off: Bool = false,
}
  // **Harm.** No job is ever waiting to go to a seeker whom it doesn't match.
  claim every notice in @backlog.items() {
    if notice is :posting(posting) | :revised(posting) {
      matching.is_match(posting.offer, @profile)
    }
  }

spec fn news_of(changes: [Change], profile: Profile) -> [Notice] {
  changes.filter_map(change => notices.notice_of(change, profile))
}

// A subscriber before and after they're told of some changes. The notices join the end of their
// queue, and they're cut off if that puts them 1,000 behind. Nothing else changes.
spec fn was_told(changes: [Change], before: Subscriber, after: Subscriber) -> Bool {
  news = news_of(changes, before.profile)
  identical(after.profile, before.profile)
    and after.backlog.items() == before.backlog.items() + news
    and after.behind == before.behind + news.count(notice => notice is not :closed(_))
    and after.is_cut_off == (before.is_cut_off or after.behind >= 1_000)
}

// Returns whether anything was queued.
fn Subscriber.tell(edit self, changes: [Change]) -> Bool {
  claim result == not news_of(changes, @profile).is_empty()
  claim was_told(changes, old self, self)

  news = changes.filter_map(change => notices.notice_of(change, @profile))
  @backlog.extend(news)
  @behind += news.count(notice => notice is not :closed(_))
  if @behind >= max_behind { @is_cut_off = true }
  not news.is_empty()
}

// The batch is the first 1,000 of the queue, or all of it, and the rest stays. A seeker isn't told
// that they're cut off until they have everything.
spec fn was_taken(batch: Batch, before: Subscriber, after: Subscriber) -> Bool {
  identical(batch.notices.items() + after.backlog.items(), before.backlog.items())
    and batch.notices.items().size == min(before.backlog.items().size, 1_000)
    and batch.is_cut_off == (before.is_cut_off and after.backlog.items().is_empty())
    and after.behind == 0
    and after.is_cut_off == before.is_cut_off
    and identical(after.profile, before.profile)
}

// A long queue goes in batches, so that reading one that's long from the start counts as keeping
// up.
fn Subscriber.take_batch(edit self) -> Batch {
  claim was_taken(result, old self, self)

  taken = @backlog.take_batch()
  @behind = 0
  Batch { notices: taken, is_cut_off: @is_cut_off and @backlog.size() == 0 }
}

pub type Broker {
  subscribers: Table<SeekerId, Subscriber> = Table(),
  last_seeker_id: Int = 0,
  pub readonly board: Board = Board(),
}
  // **Harm.** A newcomer is never given an id that's in use, which would take over someone's queue.
  claim every id: SeekerId {
    if @subscribers.has(id) { Int(id) <= @last_seeker_id }
  }

fn Broker.visit_tables(edit self, edit visitor: Visitor) {
  @subscribers.visit(edit visitor)
  @board.visit_tables(edit visitor)
}

pub fn new(take saved: Board) -> SharedState<Broker> {
  shared_state.new(Broker { board: saved }, Broker.visit_tables)
}

// ## Seekers

spec fn changes_only(id: SeekerId, before: Broker, after: Broker) -> Bool {
  identical(after.board, before.board) and every other: SeekerId {
    other == id or identical(after.subscribers.get(other), before.subscribers.get(other))
  }
}

// Queues the open postings that suit the seeker. Returns none if there's no room.
pub fn Broker.subscribe(edit self, take profile: Profile, max_seekers: Int) -> SeekerId? {
  claim (result is none) == ((old @subscribers).size() >= max_seekers)
  claim if result is some(id) {
    not (old @subscribers).has(id)
      and changes_only(id, old self, self)
      and @subscribers.get(id) is some(added)
      and identical(added.profile, Frozen.of(old profile))
      and identical(added.backlog, @open_to(old profile))
      and added.behind == 0
      and not added.is_cut_off
  } else {
    identical(self, old self)
  }

  if @subscribers.size() >= max_seekers { return none }
  @last_seeker_id += 1
  id = SeekerId(@last_seeker_id)
  found = @open_to(profile)
  @subscribers.put(id, Subscriber { profile: Frozen.of(profile), backlog: found })
  id
}

fn Broker.open_to(self, profile: Profile) -> Backlog {
  // **Finding it later.** They get just the open postings that suit them, lowest number first.
  spec found = result.items()
  claim every notice in found {
    notice is :posting(posting)
      and identical(@board.open.get(posting.id), some(posting))
      and matching.is_match(posting.offer, profile)
  }

  claim every id: Int {
    if @board.open.get(id) is some(posting) and matching.is_match(posting.offer, profile) {
      found.has(:posting(posting))
    }
  }

  claim every at in 1..found.size {
    found[at - 1] is :posting(earlier) and found[at] is :posting(later) and earlier.id < later.id
  }

  ids = @board.ids_where(posting => matching.is_match(posting.offer, profile))

  // They're queued one by one, so that this task never holds them all (see backlog.stet).
  var queue = Backlog()
  for at, id in ids {
    invariant queue.items().size == at and every done in 0..at {
      queue.items()[done] is :posting(posting)
        and identical(@board.open.get(ids[done]), some(posting))
    }

    queue.push(:posting(@board.open.at(id)))
  }

  queue
}

pub fn Broker.seeker_count(self) -> Size { @subscribers.size() }

// How many notices are waiting, in all of the backlogs together.
pub fn Broker.queued_count(self) -> Int {
  var count = 0
  @subscribers.each((_, subscriber) => count += subscriber.backlog.size())
  count
}

// Returns what was still queued, which the seeker has been counted for.
pub fn Broker.unsubscribe(edit self, id: SeekerId) -> Backlog {
  claim not @subscribers.has(id) and changes_only(id, old self, self)
  claim if (old @subscribers).get(id) is some(before) {
    identical(result, before.backlog)
  } else {
    result.items().is_empty()
  }

  subscriber = @subscribers.get(id) else return Backlog()
  owed = subscriber.backlog
  @subscribers.remove(id)
  owed
}

// This is woken whenever a notice is queued for the seeker.
pub fn news_for(id: SeekerId) -> tasks.Notify { notice_queued.derive(Int(id)) }

fn wake(edit tx: Tx, id: SeekerId) { tx.wake_all(news_for(id)) }

spec fn Broker.backlog_size(self, id: SeekerId) -> Int {
  if @subscribers.get(id) is some(subscriber) { subscriber.backlog.items().size } else { 0 }
}

pub fn Broker.has_backlog(self, id: SeekerId) -> Bool {
  claim result == (@backlog_size(id) > 0)

  @subscribers.at(id).backlog.size() > 0
}

pub fn Broker.take_batch(edit self, id: SeekerId) -> Batch {
  // A seeker gets their own queue, in order, and can't get any of it again.
  claim (old @subscribers).get(id) is some(before)
    and @subscribers.get(id) is some(after)
    and was_taken(result, before, after)
  claim changes_only(id, old self, self)

  @subscribers.at_to_edit(id).take_batch()
}

// ## Employers

spec fn Broker.is_in_audience(self, id: SeekerId) -> Bool {
  @subscribers.get(id) is some(subscriber) and not subscriber.is_cut_off
}

// Lists every subscriber who hasn't been cut off, once each.
fn Broker.audience(self) -> List<SeekerId> {
  claim every id in result { @is_in_audience(id) }
  claim every id: SeekerId {
    if @is_in_audience(id) { result.has(id) }
  }

  claim result.all_distinct(id => id)

  tables.distinct_keys_where(@subscribers, subscriber => not subscriber.is_cut_off)
}

fn Broker.profiles_of(self, ids: [SeekerId]) -> List<Frozen<Profile>> {
  proved require every id in ids { @subscribers.has(id) }

  claim result.size == ids.size
  claim every at, id in ids { identical(result[at], @subscribers.at(id).profile) }

  ids.map(id => @subscribers.at(id).profile)
}

// Reports on everyone in the audience.
pub fn Broker.report_on(self, posting: Posting, min_group: MinGroup) -> Receipt {
  claim result.posting_id == posting.id and result.newly_reached is none
  claim result.report
    == report.make(posting.offer, posting.raise, @profiles_of(@audience()), min_group)

  receipt_for(posting, @profiles_of(@audience()), min_group)
}

fn receipt_for(posting: Posting, profiles: [Frozen<Profile>], min_group: MinGroup) -> Receipt {
  Receipt {
    posting_id: posting.id,
    report: report.make(posting.offer, posting.raise, profiles, min_group),
  }
}

// **Delivery.** Everyone in the audience is told of the changes once, and nobody else is touched.
spec fn were_announced(changes: [Change], before: Broker, after: Broker) -> Bool {
  every id: SeekerId {
    if before.is_in_audience(id) {
      after.subscribers.get(id) is some(told) and was_told(changes, before.subscribers.at(id), told)
    } else {
      identical(after.subscribers.get(id), before.subscribers.get(id))
    }
  }
}

fn Broker.announce(edit self, edit tx: Tx, changes: [Change], audience: [SeekerId]) {
  proved require every id in audience { @is_in_audience(id) }
  proved require every id: SeekerId {
    if @is_in_audience(id) { audience.has(id) }
  }

  proved require audience.all_distinct(id => id)

  claim were_announced(changes, old self, self) and identical(@board, old @board)

  // The connection of each seeker who has news is woken to send it.
  claim if succeeds {
    every id in audience {
      news_of(changes, (old @subscribers).at(id).profile).is_empty() or wake(_, id) called
    }
  }

  for at, id in audience {
    invariant every other: SeekerId {
      if audience[..at].has(other) {
        @subscribers.get(other) is some(after)
          and was_told(changes, (old @subscribers).at(other), after)
      } else {
        identical(@subscribers.get(other), (old @subscribers).get(other))
      }
    }

    invariant every done in audience[..at] {
      news_of(changes, (old @subscribers).at(done).profile).is_empty() or wake(_, done) called
    }

    if @subscribers.at_to_edit(id).tell(changes) { wake(edit tx, id) }
  }
}

fn Broker.closings_of(self, ids: [Int]) -> List<Change> {
  claim result.size == ids.size
  claim every at, id in ids {
    result[at] is :closed(posting) and identical(@board.open.get(id), some(posting))
  }

  ids.map(id => Change.closed(@board.open.at(id)))
}

// Takes open postings off the board, and tells those who hold them.
pub fn Broker.close(edit self, edit tx: Tx, ids: [Int]) {
  claim board.were_removed(ids, old @board, @board)
  claim were_announced((old self).closings_of(ids), old self, self)

  @announce(edit tx, @closings_of(ids), @audience())
  @board.remove(ids)
}

fn Broker.change_made_by(self, posting: Frozen<Posting>) -> Change {
  claim match result {
    :published(added) => added == posting and not @board.open.has(posting.id)
    :revised(before, after) => after == posting and @board.open.get(posting.id) == before
    :closed(_) => false
  }

  if @board.open.get(posting.id) is some(before) {
    :revised(before, posting)
  } else {
    :published(posting)
  }
}

spec fn was_sent_more(id: SeekerId, before: Broker, after: Broker) -> Bool {
  after.backlog_size(id) > before.backlog_size(id)
}

// The seeker's queue has gained just a `posting` line for it.
spec fn was_sent_as_new(
  posting: Frozen<Posting>,
  id: SeekerId,
  before: Broker,
  after: Broker,
) -> Bool {
  before.subscribers.get(id) is some(earlier)
    and after.subscribers.get(id) is some(later)
    and later.backlog.items() == earlier.backlog.items() + [Notice.posting(posting)]
}

// The report is on these profiles, and only a revision says how many of them it was new to.
spec fn is_receipt_for(
  receipt: Receipt,
  posting: Posting,
  before: Board,
  profiles: [Frozen<Profile>],
  min_group: MinGroup,
) -> Bool {
  has_right_new = if before.open.get(posting.id) is some(replaced) {
    count = report.tellable_new_size(replaced.offer, posting.offer, profiles, min_group)
    receipt.newly_reached is some(figure) and report.tells(figure, count, min_group)
  } else {
    receipt.newly_reached is none
  }

  receipt.posting_id == posting.id
    and receipt.report == report.make(posting.offer, posting.raise, profiles, min_group)
    and has_right_new
}

// The receipt's figures are true of what was queued for the audience.
spec fn agrees_with_queues(
  receipt: Receipt,
  posting: Frozen<Posting>,
  audience: [SeekerId],
  before: Broker,
  after: Broker,
  min_group: MinGroup,
) -> Bool {
  // **Harm.** The employer is never told that a new posting reached a reader who was sent nothing,
  // or the other way round.
  sent = audience.count(id => was_sent_more(id, before, after))
  has_true_reach =
    before.board.open.has(posting.id) or report.tells(receipt.report.reach, sent, min_group)

  // **Harm.** An employer who is told `new 8` has just had the job sent to exactly 8 as a new
  // posting. Neither that figure nor the reach less it is the size of a small group.
  has_true_new = if receipt.newly_reached is some(:shown(count)) {
    count == audience.count(id => was_sent_as_new(posting, id, before, after))
      and count >= min_group
      and receipt.report.reach is :shown(reach)
      and reach - count >= min_group
  } else {
    true
  }

  has_true_reach and has_true_new
}

// Publishes a new posting, or a revision of the open one that has its number. It tells the
// subscribers, and reports on those same subscribers.
pub fn Broker.publish(
  edit self,
  edit tx: Tx,
  posting: Frozen<Posting>,
  min_group: MinGroup,
) -> Receipt {
  spec earlier = old self
  spec told = earlier.audience()
  spec change = earlier.change_made_by(posting)
  claim board.was_put(posting, earlier.board, @board)
  claim were_announced([change], earlier, self)
  claim is_receipt_for(result, posting, earlier.board, earlier.profiles_of(told), min_group)
  claim agrees_with_queues(result, posting, told, earlier, self, min_group)

  audience = @audience()
  profiles = @profiles_of(audience)
  var receipt = receipt_for(posting, profiles, min_group)
  if @board.open.get(posting.id) is some(before) {
    receipt.newly_reached = report.newly_reached(before.offer, posting.offer, profiles, min_group)
  }

  @announce(edit tx, [@change_made_by(posting)], audience)
  @board.put(posting)
  proof queues_agree_with_profiles(change, audience, profiles, earlier, self)
  receipt
}
