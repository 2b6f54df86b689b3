// All that an employer learns about the subscribers.
import ./concessions { Concession }
import ./matching { Offer, Percent, Profile }

// With a minimum of 1, nothing would be withheld.
pub type MinGroup = Int where it >= 2

// A number of people, which is withheld if it's under the minimum, even if it's 0.
pub type Figure = shown(Size) | withheld

pub data Gain { concession: Concession, figure: Figure }

// The largest gains come first.
pub data Report { reach: Figure, gains: List<Gain> }

pub spec fn audience_size(offer: Offer, profiles: [Frozen<Profile>]) -> Int {
  profiles.count(profile => matching.is_match(offer, profile))
}

// The figure is exactly the count, and is withheld exactly when that's under the minimum.
pub spec fn tells(figure: Figure, count: Int, min_group: MinGroup) -> Bool {
  match figure {
    :shown(number) => number == count and count >= min_group
    :withheld => count < min_group
  }
}

pub fn make(
  offer: Offer,
  raise: Percent,
  profiles: [Frozen<Profile>],
  min_group: MinGroup,
) -> Report {
  spec reach = audience_size(offer, profiles)
  claim tells(result.reach, reach, min_group)

  // **Gains.** Each is the audience with just that change, less the audience without it.
  claim every gain in result.gains {
    tells(
      gain.figure,
      audience_size(concessions.apply(offer, gain.concession), profiles) - reach,
      min_group,
    )
  }

  // Which concessions are listed depends only on the offer.
  spec possible = concessions.possible_for(offer, raise)
  claim every gain in result.gains { possible.has(gain.concession) }
  claim every concession in possible {
    any gain in result.gains { gain.concession == concession }
  }

  claim every i in 1..result.gains.size {
    rank(result.gains[i - 1].figure) >= rank(result.gains[i].figure)
  }

  missed = profiles.filter(profile => not matching.is_match(offer, profile))
  proof the_rest_are_reached(offer, profiles)
  var gains = concessions.possible_for(offer, raise).map(concession => {
    eased = concessions.apply(offer, concession)
    won = missed.count(profile => matching.is_match(eased, profile))
    proof gain_is_among_the_missed(offer, concession, profiles)
    Gain { concession, figure: disclose(won, min_group) }
  })

  // Sorting by the true counts would tell the employer which withheld gain is the larger.
  gains.sort_by(gain => -rank(gain.figure))
  Report { reach: disclose(profiles.size - missed.size, min_group), gains }
}

fn disclose(count: Size, min_group: MinGroup) -> Figure {
  if count >= min_group { :shown(count) } else { :withheld }
}

fn rank(figure: Figure) -> Int {
  match figure {
    :shown(count) => count
    :withheld => 0
  }
}

// A concession loses nobody, so its gain is the number that it wins from those who were missed.
proof fn gain_is_among_the_missed(
  offer: Offer,
  concession: Concession,
  profiles: [Frozen<Profile>],
) {
  spec eased = concessions.apply(offer, concession)
  spec missed = profiles.filter(profile => not matching.is_match(offer, profile))
  claim if concessions.eases(concession, offer) {
    missed.count(profile => matching.is_match(eased, profile))
      == audience_size(eased, profiles) - audience_size(offer, profiles)
  }

  last = profiles.last() else return
  gain_is_among_the_missed(offer, concession, profiles[..profiles.size - 1])
  if concessions.eases(concession, offer) and matching.is_match(offer, last) {
    concessions.loses_nobody(offer, concession, last)
  }
}

proof fn the_rest_are_reached(offer: Offer, profiles: [Frozen<Profile>]) {
  spec missed = profiles.filter(profile => not matching.is_match(offer, profile))
  claim profiles.size - missed.size == audience_size(offer, profiles)
}
