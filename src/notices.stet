// What a seeker is told when a posting changes.
import ./board { Posting }
import ./matching { Profile, is_match }

pub type Change = published(Frozen<Posting>) | closed(Frozen<Posting>)

pub type Notice = posting(Frozen<Posting>) | closed(Int)

pub fn notice_of(change: Change, profile: Profile) -> Notice? {
  match change {
    :published(posting) if is_match(posting.offer, profile) => :posting(posting)
    :closed(posting) if is_match(posting.offer, profile) => :closed(posting.id)
    :published(_) | :closed(_) => none
  }
}
