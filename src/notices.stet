// What a seeker is told when a posting changes.
import ./board { Posting }
import ./matching { Profile, is_match }

pub type Change =
  | published(Frozen<Posting>)
  | revised(before: Frozen<Posting>, after: Frozen<Posting>)
  | closed(Frozen<Posting>)

pub type Notice = posting(Frozen<Posting>) | revised(Frozen<Posting>) | closed(Int)

pub fn notice_of(change: Change, profile: Profile) -> Notice? {
  match change {
    :published(posting) if is_match(posting.offer, profile) => :posting(posting)
    :closed(posting) if is_match(posting.offer, profile) => :closed(posting.id)
    :published(_) | :closed(_) => none
    :revised(before, after) => {
      match (is_match(before.offer, profile), is_match(after.offer, profile)) {
        (false, true) => :posting(after)
        (true, true) if not has_same_line(before, after) => :revised(after)
        (true, false) => :closed(before.id)
        (true, true) | (false, false) => none
      }
    }
  }
}

// A seeker's line shows all of the offer, but not the raise or the closing time.
fn has_same_line(before: Posting, after: Posting) -> Bool {
  before.offer == after.offer and before.description == after.description
}
