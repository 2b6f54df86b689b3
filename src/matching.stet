// What each side asks for.

// A skill or a place, spelled as `unicode.name_key` gives it.
pub type Name = Text

// What a job seeker has to offer.
pub data Profile { skills: Set<Name> }
