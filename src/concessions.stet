// The single changes that an employer could make to an offer.
import ./matching { HoursRange, Name, Offer, Percent, Profile, is_match }
import ./pay { Amount, Pay, WeeklyHours }

pub const full_time: WeeklyHours = 40

pub type Concession =
  | raise_pay(Pay)
  | allow_part_time
  | allow_full_time
  | allow_remote
  | end_travel
  | drop_skill(Name)

// The concession gives way on something that the offer requires.
pub spec fn eases(concession: Concession, offer: Offer) -> Bool {
  match concession {
    :raise_pay(higher) => higher.per == offer.pay.per and higher.amount > offer.pay.amount
    :allow_part_time => not offer.allows_part_time
    :allow_full_time => offer.max_hours < 40
    :allow_remote => not offer.allows_remote
    :end_travel => offer.travel > 0
    :drop_skill(skill) => offer.skills.has(skill)
  }
}

// Lists one concession for each requirement that the offer makes. The list doesn't depend on who is
// subscribed, so it says nothing about them. With two sizes of raise, the difference between their
// gains could give away a small group.
pub fn possible_for(offer: Offer, raise: Percent) -> List<Concession> {
  claim every concession in result { eases(concession, offer) }

  claim every concession in result {
    if concession is :raise_pay(higher) { raised(offer.pay, raise) == higher }
  }

  // No requirement is listed twice, or left out.
  claim result.all_distinct(concession => concession)
  claim if raised(offer.pay, raise) is some(higher) { result.has(:raise_pay(higher)) }
  claim offer.allows_part_time or result.has(:allow_part_time)
  claim offer.max_hours >= 40 or result.has(:allow_full_time)
  claim offer.allows_remote or result.has(:allow_remote)
  claim offer.travel == 0 or result.has(:end_travel)
  claim every skill in offer.skills { result.has(:drop_skill(skill)) }

  var possible = List<Concession>()
  if raised(offer.pay, raise) is some(higher) { possible.push(:raise_pay(higher)) }
  if not offer.allows_part_time { possible.push(:allow_part_time) }
  if offer.max_hours < full_time { possible.push(:allow_full_time) }
  if not offer.allows_remote { possible.push(:allow_remote) }
  if offer.travel > 0 { possible.push(:end_travel) }
  for skill in offer.skills { possible.push_unique(:drop_skill(skill)) }

  possible
}

// Rounds up to a cent. Returns none if that's no raise at all, or is more than could be published.
fn raised(rate: Pay, raise: Percent) -> Pay? {
  // **The raise.** It's the fewest whole cents that are at least `raise` percent more.
  spec exact = rate.amount.units * (100 + raise)  // in hundredths of a cent
  claim if result is some(higher) {
    higher.per == rate.per and exact <= higher.amount.units * 100 < exact + 100
  }

  claim (result is none) == (raise == 0 or rate.amount == 0 or exact > 1_000_000_000 * 100 * 100)

  cents = (rate.amount.units * (100 + raise)).ceil_div(100)
  amount = try Amount.of(pay.Money.units(cents))
  if amount > rate.amount { Pay { amount, per: rate.per } } else { none }
}

pub fn apply(offer: Offer, concession: Concession) -> Offer {
  // **Just that change.** Each term stays as it was, unless the concession names it.
  claim result.pay == if concession is :raise_pay(higher) { higher } else { offer.pay }
  claim result.allows_part_time == (offer.allows_part_time or concession is :allow_part_time)
  claim result.max_hours
    == if concession is :allow_full_time and offer.max_hours < 40 { 40 } else { offer.max_hours }
  claim result.allows_remote == (offer.allows_remote or concession is :allow_remote)
  claim result.travel == if concession is :end_travel { 0 } else { offer.travel }
  claim result.hours == offer.hours and result.place == offer.place
  claim every skill: Name {
    result.skills.has(skill) == (offer.skills.has(skill) and concession != :drop_skill(skill))
  }

  match concession {
    :raise_pay(higher) => Offer { ..offer, pay: higher }
    :allow_part_time => Offer { ..offer, allows_part_time: true }
    :allow_full_time => Offer { ..offer, max_hours: max(offer.max_hours, full_time) }
    :allow_remote => Offer { ..offer, allows_remote: true }
    :end_travel => Offer { ..offer, travel: 0 }
    :drop_skill(dropped) => Offer {
      ..offer,
      skills: offer.skills.filter(skill => skill != dropped),
    }
  }
}

// **Harm.** Making a concession never costs the employer a reader.
pub proof fn loses_nobody(offer: Offer, concession: Concession, profile: Profile) {
  require eases(concession, offer), is_match(offer, profile)

  claim is_match(apply(offer, concession), profile)
}

// **Harm.** No requirement costs readers in silence. If all that keeps someone from a job is its
// place, its trips, one of its skills or its hours, one of the listed concessions wins them. For
// hours, there has to be a week of up to 40 that they'd work at the job's rate of pay.
pub proof fn no_obstacle_is_hidden(
  offer: Offer,
  raise: Percent,
  profile: Profile,
  lacking: Name,
  week: WeeklyHours,
) {
  require not is_match(offer, profile)

  spec possible = possible_for(offer, raise)
  spec is_won = any concession in possible { is_match(apply(offer, concession), profile) }
  claim if is_match(offer, Profile { ..profile, places: none }) { is_won }
  claim if is_match(offer, Profile { ..profile, max_travel: 100 }) { is_won }

  spec has_other_skills = every skill in offer.skills {
    skill == lacking or profile.skills.has(skill)
  }

  claim if has_other_skills and is_match(Offer { ..offer, skills: [] }, profile) { is_won }

  spec would_work_week = profile.hours.least <= week <= profile.hours.most
    and pay.covers(offer.pay, offer.hours, week, profile.min_pay)
  spec any_hours = Profile {
    ..profile,
    hours: HoursRange { least: 0, most: 168 },
    min_pay: offer.pay,
  }

  claim if week <= 40 and would_work_week and is_match(offer, any_hours) { is_won }
}

// **Harm.** Nobody is won by two concessions, except that a raise and a longer week may each meet a
// yearly minimum. So the other figures in a report count separate groups, and subtracting one from
// another doesn't single anybody out.
pub proof fn gains_overlap_only_on_yearly_pay(
  offer: Offer,
  a: Concession,
  b: Concession,
  profile: Profile,
) {
  require eases(a, offer), eases(b, offer), a != b, not (a is :raise_pay(_) and b is :raise_pay(_))
  require not is_match(offer, profile)

  claim if is_match(apply(offer, a), profile) and is_match(apply(offer, b), profile) {
    profile.min_pay.per is :year
      and (a, b) is (:raise_pay(_), :allow_full_time) | (:allow_full_time, :raise_pay(_))
  }
}

// **Harm.** Those two gains don't give away a small group either. Whatever the offer, each can win
// someone whom the other doesn't, so one person who counts in both looks just like two who don't.
pub proof fn overlap_stays_hidden(offer: Offer, higher: Pay, profile: Profile) {
  require eases(:raise_pay(higher), offer), eases(:allow_full_time, offer)
  require is_match(apply(offer, :raise_pay(higher)), profile)

  spec better_paid = apply(offer, :raise_pay(higher))
  spec longer = apply(offer, :allow_full_time)
  spec wants_pay = Profile {
    ..profile,
    min_pay: higher,
    hours: HoursRange { least: 0, most: offer.hours },
  }

  spec wants_hours = Profile {
    ..profile,
    min_pay: offer.pay,
    hours: HoursRange { least: 40, most: 40 },
  }

  claim is_match(better_paid, wants_pay) and not is_match(longer, wants_pay)
  claim is_match(longer, wants_hours) and not is_match(better_paid, wants_hours)
}
