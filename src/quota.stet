// Every report says a little about the subscribers, so an employer can't have them without end.
import server/rate
import ./fields { Invalid }

pub type DailyPostings = Int where 1 <= it <= 1_000_000

// Refuses the request if the employer has no quota left, and otherwise runs `change` and charges
// them. The quota can't be refunded, so a change that fails isn't charged for. It mustn't wait.
pub fn charge_for<T: Owned, E>(employer: Str, limit: DailyPostings, change: fn() -> T fails E) -> T
    fails Invalid | E {
  daily = rate.Rate { name: "postings", n: limit, per: 24h }
  if rate.remaining(daily, employer).n < 1 { fail Invalid { reason: "daily quota reached" } }
  outcome = change()
  if not rate.spend(daily, employer, 1) { panic("nothing has waited, so some quota is left") }
  outcome
}

// The same, for a request that changes nothing.
pub fn charge(employer: Str, limit: DailyPostings) fails Invalid {
  charge_for(employer, limit, () => {})
}
