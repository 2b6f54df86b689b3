// All that an employer learns about the subscribers.
import ./concessions { Concession }
import ./matching { Offer, Percent, Profile }

// With a minimum of 1, nothing would be withheld.
pub type MinGroup = Int where it >= 2

// A number of people, which is withheld if it's under the minimum, even if it's 0.
pub type Figure = shown(Size) | withheld

pub data Gain { concession: Concession, figure: Figure }

// The largest gains come first.
pub data Report { reach: Figure, gains: List<Gain> }

pub fn make(
  offer: Offer,
  raise: Percent,
  profiles: [Frozen<Profile>],
  min_group: MinGroup,
) -> Report {
  missed = profiles.filter(profile => not matching.is_match(offer, profile))
  var gains = concessions.possible_for(offer, raise).map(concession => {
    eased = concessions.apply(offer, concession)
    won = missed.count(profile => matching.is_match(eased, profile))
    Gain { concession, figure: disclose(won, min_group) }
  })

  // Sorting by the true counts would tell the employer which withheld gain is the larger.
  gains.sort_by(gain => -rank(gain.figure))
  Report { reach: disclose(profiles.size - missed.size, min_group), gains }
}

fn disclose(count: Size, min_group: MinGroup) -> Figure {
  if count >= min_group { :shown(count) } else { :withheld }
}

fn rank(figure: Figure) -> Int {
  match figure {
    :shown(count) => count
    :withheld => 0
  }
}
