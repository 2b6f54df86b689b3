// What each side asks for, and whether they suit each other.

// A skill or a place, spelled as `unicode.name_key` gives it.
pub type Name = Text

pub type Percent = Int where 0 <= it <= 100

// A job seeker's skills and conditions.
pub data Profile {
  skills: Set<Name>,
  places: Set<Name>?,  // Where they'll commute to. None means anywhere, and empty means nowhere.
  max_travel: Percent,
}

// An employer's terms.
pub data Offer {
  skills: List<Name>,
  place: Name,
  allows_remote: Bool,
  travel: Percent,  // The share of working time that's spent on trips, even by a remote worker.
}

pub fn is_match(offer: Offer, profile: Profile) -> Bool {
  offer.travel <= profile.max_travel and is_in_reach(offer, profile) and has_skills(offer, profile)
}

fn has_skills(offer: Offer, profile: Profile) -> Bool {
  offer.skills.all(skill => profile.skills.has(skill))
}

fn is_in_reach(offer: Offer, profile: Profile) -> Bool {
  places = profile.places else return true
  offer.allows_remote or places.has(offer.place)
}
