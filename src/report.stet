// All that an employer learns about the subscribers.
import ./concessions { Concession }
import ./matching { Offer, Percent, Profile }

// With a minimum of 1, nothing would be withheld.
pub type MinGroup = Int where it >= 2

// A number of people, which is withheld if it's under the minimum, even if it's 0.
pub type Figure = shown(Size) | withheld

pub data Gain { concession: Concession, figure: Figure }

// The largest gains come first.
pub data Report { reach: Figure, gains: List<Gain> }

pub spec fn audience_size(offer: Offer, profiles: [Frozen<Profile>]) -> Int {
  profiles.count(profile => matching.is_match(offer, profile))
}

// The audience with just that change, less the audience without it.
pub spec fn true_gain(offer: Offer, concession: Concession, profiles: [Frozen<Profile>]) -> Int {
  audience_size(concessions.apply(offer, concession), profiles) - audience_size(offer, profiles)
}

// The people whom a revision suits, and whom the posting didn't suit before it.
pub spec fn new_size(before: Offer, after: Offer, profiles: [Frozen<Profile>]) -> Int {
  profiles.count(
    profile => matching.is_match(after, profile) and not matching.is_match(before, profile)
  )
}

// Their number, or 0 if the rest of the reach is a small group, so that it's withheld then too.
pub spec fn tellable_new_size(
  before: Offer,
  after: Offer,
  profiles: [Frozen<Profile>],
  min_group: MinGroup,
) -> Int {
  count = new_size(before, after, profiles)
  if audience_size(after, profiles) - count < min_group { 0 } else { count }
}

// The figure is exactly the count, and is withheld exactly when that's under the minimum.
pub spec fn tells(figure: Figure, count: Int, min_group: MinGroup) -> Bool {
  match figure {
    :shown(number) => number == count and count >= min_group
    :withheld => count < min_group
  }
}

// Larger gains come first and withheld ones last. Ties keep the order of `possible`.
spec fn goes_before(a: Gain, b: Gain, possible: [Concession]) -> Bool {
  match (a.figure, b.figure) {
    (:shown(first), :shown(second)) if first != second => first > second
    (:shown(_), :withheld) => true
    (:withheld, :shown(_)) => false
    else => any j in 0..possible.size {
      possible[j] == b.concession and possible[..j].has(a.concession)
    }
  }
}

pub fn make(
  offer: Offer,
  raise: Percent,
  profiles: [Frozen<Profile>],
  min_group: MinGroup,
) -> Report {
  claim tells(result.reach, audience_size(offer, profiles), min_group)

  // **Gains.** Each is exact, unless it's withheld for being small.
  claim every gain in result.gains {
    tells(gain.figure, true_gain(offer, gain.concession, profiles), min_group)
  }

  // Each possible concession is listed once, and which those are depends only on the offer.
  spec possible = concessions.possible_for(offer, raise)
  claim result.gains.all_distinct(gain => gain.concession)
  claim every gain in result.gains { possible.has(gain.concession) }
  claim every concession in possible {
    any gain in result.gains { gain.concession == concession }
  }

  // **Order.** It depends on the figures, and not on the counts behind the withheld ones.
  claim every j in 0..result.gains.size {
    every i in 0..j { goes_before(result.gains[i], result.gains[j], possible) }
  }

  missed = profiles.filter(profile => not matching.is_match(offer, profile))
  proof the_rest_are_reached(offer, profiles)
  var gains = concessions.possible_for(offer, raise).map(concession => {
    eased = concessions.apply(offer, concession)
    won = missed.count(profile => matching.is_match(eased, profile))
    proof gain_is_among_the_missed(offer, concession, profiles)
    Gain { concession, figure: disclose(won, min_group) }
  })

  // Sorting by the true counts would tell the employer which withheld gain is the larger.
  gains.sort_by(gain => -rank(gain.figure))
  Report { reach: disclose(profiles.size - missed.size, min_group), gains }
}

// How many people a revision is new to. That's part of the reach, so it's also withheld if the
// rest, who kept the posting, are a small group.
pub fn newly_reached(
  before: Offer,
  after: Offer,
  profiles: [Frozen<Profile>],
  min_group: MinGroup,
) -> Figure {
  claim tells(result, tellable_new_size(before, after, profiles, min_group), min_group)

  proof the_rest_are_new(before, after, profiles)
  reached = profiles.filter(profile => matching.is_match(after, profile))
  kept = reached.count(profile => matching.is_match(before, profile))
  if kept < min_group { :withheld } else { disclose(reached.size - kept, min_group) }
}

fn disclose(count: Size, min_group: MinGroup) -> Figure {
  if count >= min_group { :shown(count) } else { :withheld }
}

fn rank(figure: Figure) -> Int {
  match figure {
    :shown(count) => count
    :withheld => 0
  }
}

// Both counts are under the minimum, or else they're equal.
pub spec fn is_same_figure(a: Int, b: Int, min_group: MinGroup) -> Bool {
  a == b or (a < min_group and b < min_group)
}

// Two sets of subscribers agree on the figures that an employer may see. They may differ in all
// else, such as their number, their profiles and the sizes of their small groups.
pub spec fn have_same_figures(
  offer: Offer,
  raise: Percent,
  a: [Frozen<Profile>],
  b: [Frozen<Profile>],
  min_group: MinGroup,
) -> Bool {
  is_same_figure(audience_size(offer, a), audience_size(offer, b), min_group)
    and every concession in concessions.possible_for(offer, raise) {
      is_same_figure(true_gain(offer, concession, a), true_gain(offer, concession, b), min_group)
    }
}

// **Harm.** A report says nothing about the subscribers beyond the figures that it shows.
pub proof fn tells_only_its_figures(
  offer: Offer,
  raise: Percent,
  a: [Frozen<Profile>],
  b: [Frozen<Profile>],
  min_group: MinGroup,
) {
  require have_same_figures(offer, raise, a, b, min_group)

  claim make(offer, raise, a, min_group) == make(offer, raise, b, min_group)
}

// A concession loses nobody, so its gain is the number that it wins from those who were missed.
proof fn gain_is_among_the_missed(
  offer: Offer,
  concession: Concession,
  profiles: [Frozen<Profile>],
) {
  spec eased = concessions.apply(offer, concession)
  spec missed = profiles.filter(profile => not matching.is_match(offer, profile))
  claim if concessions.eases(concession, offer) {
    missed.count(profile => matching.is_match(eased, profile))
      == audience_size(eased, profiles) - audience_size(offer, profiles)
  }

  last = profiles.last() else return
  gain_is_among_the_missed(offer, concession, profiles[..profiles.size - 1])
  if concessions.eases(concession, offer) and matching.is_match(offer, last) {
    concessions.loses_nobody(offer, concession, last)
  }
}

proof fn the_rest_are_reached(offer: Offer, profiles: [Frozen<Profile>]) {
  spec missed = profiles.filter(profile => not matching.is_match(offer, profile))
  claim profiles.size - missed.size == audience_size(offer, profiles)
}

proof fn the_rest_are_new(before: Offer, after: Offer, profiles: [Frozen<Profile>]) {
  spec reached = profiles.filter(profile => matching.is_match(after, profile))
  claim reached.size == audience_size(after, profiles)
  claim reached.size - reached.count(profile => matching.is_match(before, profile))
    == new_size(before, after, profiles)

  if not profiles.is_empty() {
    the_rest_are_new(before, after, profiles[..profiles.size - 1])
  }
}
