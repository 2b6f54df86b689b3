// What each side asks for, and whether they suit each other.
import ./pay { Hours, Pay, WeeklyHours }

// A skill or a place, spelled as `unicode.name_key` gives it.
pub type Name = Text

pub type Percent = Int where 0 <= it <= 100

pub data HoursRange { least: Hours, most: WeeklyHours } where 0 <= least <= most

// A job seeker's skills and conditions.
pub data Profile {
  skills: Set<Name>,
  min_pay: Pay,
  hours: HoursRange,
  places: Set<Name>?,  // Where they'll commute to. None means anywhere, and empty means nowhere.
  max_travel: Percent,
}

// An employer's terms.
pub data Offer {
  skills: List<Name>,
  pay: Pay,
  hours: WeeklyHours,
  allows_part_time: Bool,  // Whether the seeker may choose fewer hours, with pay pro rata.
  place: Name,
  allows_remote: Bool,
  travel: Percent,  // The share of working time that's spent on trips, even by a remote worker.
}

pub fn is_match(offer: Offer, profile: Profile) -> Bool {
  offer.travel <= profile.max_travel
    and has_hours_and_pay(offer, profile)
    and is_in_reach(offer, profile)
    and has_skills(offer, profile)
}

// These go together, since what a job pays in a year depends on the hours.
fn has_hours_and_pay(offer: Offer, profile: Profile) -> Bool {
  // Given a choice, the longest week that suits both sides is the one that pays best.
  hours = if offer.allows_part_time { min(offer.hours, profile.hours.most) } else { offer.hours }
  profile.hours.least <= hours <= profile.hours.most
    and pay.is_enough(offer.pay, offer.hours, hours, profile.min_pay)
}

fn has_skills(offer: Offer, profile: Profile) -> Bool {
  offer.skills.all(skill => profile.skills.has(skill))
}

fn is_in_reach(offer: Offer, profile: Profile) -> Bool {
  places = profile.places else return true
  offer.allows_remote or places.has(offer.place)
}
