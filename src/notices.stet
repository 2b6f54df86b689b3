// What a seeker is told when a posting changes.
import ./board { Posting }
import ./concessions { Concession }
import ./matching { Offer, Profile, is_match }
import ./report

pub type Change =
  | published(Frozen<Posting>)
  | revised(before: Frozen<Posting>, after: Frozen<Posting>)
  | closed(Frozen<Posting>)

pub type Notice = posting(Frozen<Posting>) | revised(Frozen<Posting>) | closed(Int)

// What a seeker ought to hold of the posting, before the change and after it.
spec fn holdings(change: Change, profile: Profile) -> (Frozen<Posting>?, Frozen<Posting>?) {
  match change {
    :published(posting) => (none, if_suitable(posting, profile))
    :revised(before, after) => (if_suitable(before, profile), if_suitable(after, profile))
    :closed(posting) => (if_suitable(posting, profile), none)
  }
}

spec fn if_suitable(posting: Frozen<Posting>, profile: Profile) -> Frozen<Posting>? {
  if is_match(posting.offer, profile) { posting } else { none }
}

spec fn terms_of(held: Frozen<Posting>?) -> (Offer, Text)? {
  held.map(posting => (posting.offer, posting.description))
}

pub fn notice_of(change: Change, profile: Profile) -> Notice? {
  // **Harm.** Someone who held the right terms still does once they've read this. They aren't sent
  // a posting that they hold, news of one that they don't, or a revision that changes nothing.
  spec held = holdings(change, profile).0
  spec due = holdings(change, profile).1
  claim match result {
    none => terms_of(held) == terms_of(due)
    some(:posting(posting)) => held is none and due == posting
    some(:revised(posting)) =>
      held is not none and due == posting and terms_of(held) != terms_of(due)
    some(:closed(id)) => held?.id == id and due is none
  }

  match change {
    :published(posting) if is_match(posting.offer, profile) => :posting(posting)
    :closed(posting) if is_match(posting.offer, profile) => :closed(posting.id)
    :published(_) | :closed(_) => none
    :revised(before, after) => {
      match (is_match(before.offer, profile), is_match(after.offer, profile)) {
        (false, true) => :posting(after)
        (true, true) if not has_same_line(before, after) => :revised(after)
        (true, false) => :closed(before.id)
        (true, true) | (false, false) => none
      }
    }
  }
}

// A seeker's line shows all of the offer, but not the raise or the closing time.
fn has_same_line(before: Posting, after: Posting) -> Bool {
  before.offer == after.offer and before.description == after.description
}

// **Harm.** A revision that makes just one concession sends a new posting to exactly as many people
// as it gains, and closes it for nobody.
pub proof fn a_concession_sends_its_gain(
  before: Frozen<Posting>,
  after: Frozen<Posting>,
  concession: Concession,
  profiles: [Frozen<Profile>],
) {
  require concessions.eases(concession, before.offer)
  require after.offer == concessions.apply(before.offer, concession)

  spec change = Change.revised(before, after)
  claim profiles.count(profile => notice_of(change, profile) is some(:posting(_)))
    == report.true_gain(before.offer, concession, profiles)
  claim every profile in profiles { notice_of(change, profile) is not some(:closed(_)) }

  last = profiles.last() else return
  a_concession_sends_its_gain(before, after, concession, profiles[..profiles.size - 1])
  if is_match(before.offer, last) { concessions.loses_nobody(before.offer, concession, last) }
}
