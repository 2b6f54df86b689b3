// What each side asks for, and whether they suit each other.

// A skill or a place, spelled as `unicode.name_key` gives it.
pub type Name = Text

// What a job seeker has to offer.
pub data Profile { skills: Set<Name> }

// An employer's terms.
pub data Offer { skills: List<Name> }

pub fn is_match(offer: Offer, profile: Profile) -> Bool {
  offer.skills.all(skill => profile.skills.has(skill))
}
