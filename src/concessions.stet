// The single changes that an employer could make to an offer.
import ./matching { Name, Offer, Percent }
import ./pay { Amount, Pay }

pub type Concession =
  | raise_pay(Pay)
  | allow_part_time
  | allow_remote
  | end_travel
  | drop_skill(Name)

// Lists one concession for each requirement that the offer makes. The list doesn't depend on who is
// subscribed, so it says nothing about them. With two sizes of raise, the difference between their
// gains could give away a small group.
pub fn possible_for(offer: Offer, raise: Percent) -> List<Concession> {
  var possible = List<Concession>()
  if raised(offer.pay, raise) is some(higher) { possible.push(:raise_pay(higher)) }
  if not offer.allows_part_time { possible.push(:allow_part_time) }
  if not offer.allows_remote { possible.push(:allow_remote) }
  if offer.travel > 0 { possible.push(:end_travel) }
  for skill in offer.skills { possible.push(:drop_skill(skill)) }

  possible
}

// Rounds up to a cent. Returns none if that's no raise at all, or is more than could be published.
fn raised(rate: Pay, raise: Percent) -> Pay? {
  cents = (rate.amount.units * (100 + raise)).ceil_div(100)
  amount = try Amount.of(pay.Money.units(cents))
  if amount > rate.amount { Pay { amount, per: rate.per } } else { none }
}

pub fn apply(offer: Offer, concession: Concession) -> Offer {
  match concession {
    :raise_pay(higher) => Offer { ..offer, pay: higher }
    :allow_part_time => Offer { ..offer, allows_part_time: true }
    :allow_remote => Offer { ..offer, allows_remote: true }
    :end_travel => Offer { ..offer, travel: 0 }
    :drop_skill(dropped) => Offer {
      ..offer,
      skills: offer.skills.filter(skill => skill != dropped),
    }
  }
}
