// What each side asks for, and whether they suit each other.
import ./pay { Hours, Pay, WeeklyHours }

// A skill or a place, spelled as `unicode.name_key` gives it.
pub type Name = Text

pub type Percent = Int where 0 <= it <= 100

pub data HoursRange { least: Hours, most: WeeklyHours } where 0 <= least <= most

// A job seeker's skills and conditions.
pub data Profile {
  skills: Set<Name>,
  min_pay: Pay,
  hours: HoursRange,
  places: Set<Name>?,  // Where they'll commute to. None means anywhere, and empty means nowhere.
  max_travel: Percent,
}

// An employer's terms.
pub data Offer {
  skills: List<Name>,
  pay: Pay,
  hours: WeeklyHours,      // The week that a salary is for.
  max_hours: WeeklyHours,  // The seeker may choose a longer week, up to this, with pay pro rata.
  allows_part_time: Bool,  // Whether the seeker may choose fewer hours, with pay pro rata.
  place: Name,
  allows_remote: Bool,
  travel: Percent,  // The share of working time that's spent on trips, even by a remote worker.
} where hours <= max_hours

// Both sides would agree to a week of this length, at the pay that it brings.
pub spec fn is_good_week(offer: Offer, profile: Profile, hours: WeeklyHours) -> Bool {
  (offer.hours <= hours <= offer.max_hours or (offer.allows_part_time and hours < offer.hours))
    and profile.hours.least <= hours <= profile.hours.most
    and pay.covers(offer.pay, offer.hours, hours, profile.min_pay)
}

pub fn is_match(offer: Offer, profile: Profile) -> Bool {
  // **Both ways.** They match exactly when the employer's conditions and the seeker's all hold.
  spec is_qualified = every skill in offer.skills { profile.skills.has(skill) }
  spec can_get_there =
    offer.allows_remote or (if profile.places is some(places) { places.has(offer.place) })
  spec can_agree = any hours: WeeklyHours { is_good_week(offer, profile, hours) }
  claim result
    == (is_qualified and can_get_there and offer.travel <= profile.max_travel and can_agree)

  offer.travel <= profile.max_travel
    and has_hours_and_pay(offer, profile)
    and is_in_reach(offer, profile)
    and has_skills(offer, profile)
}

// These go together, since what a job pays in a year depends on the hours.
fn has_hours_and_pay(offer: Offer, profile: Profile) -> Bool {
  claim result == any week: WeeklyHours { is_good_week(offer, profile, week) }

  // Given a choice, the longest week that suits both sides is the one that pays best.
  hours = min(offer.max_hours, profile.hours.most)

  (hours >= offer.hours or offer.allows_part_time)
    and hours >= profile.hours.least
    and pay.is_enough(offer.pay, offer.hours, hours, profile.min_pay)
}

fn has_skills(offer: Offer, profile: Profile) -> Bool {
  offer.skills.all(skill => profile.skills.has(skill))
}

fn is_in_reach(offer: Offer, profile: Profile) -> Bool {
  places = profile.places else return true
  offer.allows_remote or places.has(offer.place)
}

// **Harm.** Nobody who asks for a yearly sum is sent a job that couldn't pay it even for its
// longest week, and nobody who asks for an hourly rate is sent one that works out at less.
pub proof fn nobody_is_underpaid(offer: Offer, profile: Profile) {
  require is_match(offer, profile)

  claim pay.per_year(offer.pay, offer.hours) * offer.max_hours.units
    >= pay.per_year(profile.min_pay, offer.max_hours) * offer.hours.units
}

// An hourly rate and the salary that it comes to reach the very same people.
pub proof fn period_makes_no_difference(offer: Offer, other: Pay, profile: Profile) {
  require pay.per_year(offer.pay, offer.hours) == pay.per_year(other, offer.hours)

  claim is_match(offer, profile) == is_match(Offer { ..offer, pay: other }, profile)
}
