// The postings that are open. Nothing here knows of the subscribers.
import shared_state { Table, Visitor }
import ./matching { Offer, Percent }
import ./tables

const max_open = 1_000  // for each employer

// What an employer asks to have published. `raise` is the pay rise that they want a gain for.
pub data Advert { offer: Offer, description: Text, raise: Percent, open_for: Duration? }

// An advert that has been given a number. Seekers aren't shown its last two fields.
pub data Posting {
  id: Int,
  employer: Text,
  offer: Offer,
  description: Text,
  raise: Percent,
  closes_at: Moment?,  // A one-off posting has none, and is never open.
}

pub type Board {
  pub readonly open: Table<Int, Frozen<Posting>> = Table(),
  pub readonly last_id: Int = 0,
}
  claim every id: Int {
    if @open.get(id) is some(posting) {
      posting.id == id and id <= @last_id and posting.closes_at is not none
    }
  }

pub fn Board.new() -> Board { Board {} }

pub fn Board.visit_tables(edit self, edit visitor: Visitor) { @open.visit(edit visitor) }

// Returns the posting that an advert would be, if it were the next to be published, or none if it
// would give the employer too many open.
pub fn Board.draft(self, employer: Str, advert: Advert, now: Moment) -> Posting? {
  claim (result is none) == (advert.open_for is not none and @owned_by(employer).size >= 1_000)
  claim if result is some(posting) {
    posting.id == @last_id + 1
      and posting.employer == employer
      and has_terms(posting, advert)
      and posting.closes_at == advert.open_for.map(time => now + time)
  }

  Advert { offer, description, raise, open_for } = advert
  if open_for is not none and @owned_by(employer).size >= max_open { return none }
  closes_at = open_for.map(time => now + time)
  Posting { id: @last_id + 1, employer, offer, description, raise, closes_at }
}

// Returns the posting with its whole advert replaced. Its closing time stays, unless a new one is
// given.
pub fn revised(posting: Posting, advert: Advert, now: Moment) -> Posting {
  claim result.id == posting.id
    and result.employer == posting.employer
    and has_terms(result, advert)
  claim result.closes_at
    == if advert.open_for is some(time) { some(now + time) } else { posting.closes_at }

  Advert { offer, description, raise, open_for } = advert
  closes_at = open_for.map(time => now + time) else posting.closes_at
  Posting { ..posting, offer, description, raise, closes_at }
}

spec fn has_terms(posting: Posting, advert: Advert) -> Bool {
  posting.offer == advert.offer
    and posting.description == advert.description
    and posting.raise == advert.raise
}

// The posting's number is used up, and it's on the board unless it's one-off. No other has changed.
pub spec fn was_put(posting: Frozen<Posting>, before: Board, after: Board) -> Bool {
  after.last_id == max(before.last_id, posting.id) and every id: Int {
    if id != posting.id {
      identical(after.open.get(id), before.open.get(id))
    } else if posting.closes_at is none {
      not after.open.has(id)
    } else {
      identical(after.open.get(id), some(posting))
    }
  }
}

// Takes a number for a one-off posting. An older version's journal may have an open posting under
// it, from a request that was saved and then ran out of memory before anyone was told.
pub fn Board.use_number(edit self, id: Int) {
  @last_id = max(@last_id, id)
  @open.remove(id)
}

pub fn Board.put(edit self, posting: Frozen<Posting>) {
  claim was_put(posting, old self, self)

  @use_number(posting.id)
  if posting.closes_at is not none { @open.put(posting.id, posting) }
}

pub spec fn were_removed(ids: [Int], before: Board, after: Board) -> Bool {
  after.last_id == before.last_id and every id: Int {
    if ids.has(id) {
      not after.open.has(id)
    } else {
      identical(after.open.get(id), before.open.get(id))
    }
  }
}

pub fn Board.remove(edit self, ids: [Int]) {
  claim were_removed(ids, old self, self)

  for id in ids { @open.remove(id) }
}

// Returns none unless the posting is open, and is this employer's.
pub fn Board.find(self, employer: Str, id: Int) -> Frozen<Posting>? {
  claim (result is not none) == (@open.get(id) is some(posting) and posting.employer == employer)
  claim if result is some(found) { found.id == id and identical(@open.get(id), some(found)) }

  posting = try @open.get(id)
  if posting.employer == employer { posting } else { none }
}

// Returns the numbers of the open postings that match, lowest first.
pub fn Board.ids_where(self, matches: pure fn(Frozen<Posting>) -> Bool) -> List<Int> {
  claim every id: Int {
    result.has(id) == (@open.get(id) is some(posting) and matches(posting))
  }

  claim every at in 1..result.size { result[at - 1] < result[at] }

  tables.distinct_keys_where(@open, matches).sorted()
}

pub fn Board.owned_by(self, employer: Str) -> List<Frozen<Posting>> {
  claim every posting in result {
    identical(@open.get(posting.id), some(posting)) and posting.employer == employer
  }

  claim every id: Int {
    if @open.get(id) is some(posting) and posting.employer == employer { result.has(posting) }
  }

  claim every at in 1..result.size { result[at - 1].id < result[at].id }

  @ids_where(posting => posting.employer == employer).map(id => @open.at(id))
}

// Returns the numbers of the postings whose time is up, lowest first.
pub fn Board.expired(self, now: Moment) -> List<Int> {
  claim every id: Int {
    result.has(id)
      == (@open.get(id) is some(posting) and posting.closes_at is some(time) and time <= now)
  }

  @ids_where(posting => posting.closes_at is some(time) and time <= now)
}
