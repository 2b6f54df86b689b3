// Proofs about `Broker.publish`. Nothing here is run.
part of broker

// Counting the queues that a posting has joined comes to the same as counting the profiles that it
// suits, which is how a receipt is worked out.
proof fn queues_agree_with_profiles(
  change: Change,
  audience: [SeekerId],
  profiles: [Frozen<Profile>],
  before: Broker,
  after: Broker,
) {
  require were_announced([change], before, after)
  require profiles.size == audience.size
  require every at, id in audience {
    before.is_in_audience(id) and identical(profiles[at], before.subscribers.at(id).profile)
  }

  claim if change is :published(posting) {
    audience.count(id => was_sent_more(id, before, after))
      == report.audience_size(posting.offer, profiles)
  }

  claim if change is :revised(replaced, posting) {
    audience.count(id => was_sent_as_new(posting, id, before, after))
      == report.new_size(replaced.offer, posting.offer, profiles)
  }

  prove every at, id in audience {
    if change is :published(posting) {
      was_sent_more(id, before, after) == matching.is_match(posting.offer, profiles[at])
    }
  }

  prove every at, id in audience {
    if change is :revised(replaced, posting) {
      was_sent_as_new(posting, id, before, after)
        == (matching.is_match(posting.offer, profiles[at])
          and not matching.is_match(replaced.offer, profiles[at]))
    }
  }
}

// Two brokers would show the same figures for this posting.
spec fn have_same_figures(a: Broker, b: Broker, posting: Posting, min_group: MinGroup) -> Bool {
  profiles_a = a.profiles_of(a.audience())
  profiles_b = b.profiles_of(b.audience())
  has_same_new = match (a.board.open.get(posting.id), b.board.open.get(posting.id)) {
    (none, none) => true
    (some(before_a), some(before_b)) => report.is_same_figure(
      report.tellable_new_size(before_a.offer, posting.offer, profiles_a, min_group),
      report.tellable_new_size(before_b.offer, posting.offer, profiles_b, min_group),
      min_group,
    )
    else => false
  }

  has_same_new
    and report.have_same_figures(posting.offer, posting.raise, profiles_a, profiles_b, min_group)
}

// **Harm.** Whoever is subscribed, the same figures give the employer the very same receipt.
// Nothing calls this, since it's only here to be proved.
pub fn keeps_profiles_secret(
  edit a: Broker,
  edit b: Broker,
  edit tx: Tx,
  posting: Frozen<Posting>,
  min_group: MinGroup,
) -> ProofOnly<Bool> fails nothing {
  claim result

  first = a.publish(edit tx, posting, min_group)
  second = b.publish(edit tx, posting, min_group)
  spec profiles_a = (old a).profiles_of((old a).audience())
  spec profiles_b = (old b).profiles_of((old b).audience())
  spec look_alike = have_same_figures(old a, old b, posting, min_group)
  prove if look_alike { first.report == second.report } by {
    report.tells_only_its_figures(posting.offer, posting.raise, profiles_a, profiles_b, min_group)
  }

  proof_only(if look_alike { identical(first, second) })
}
