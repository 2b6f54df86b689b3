// Pay by the hour or by the year, and how to compare the two without rounding.

const weeks_per_year = 52

pub const max_amount = 1_000_000_000  // Enough for a salary in yen or won.

pub type Money = Decimal(2)
pub type Amount = Money where 0 <= it <= max_amount

pub type Hours = Decimal(2)
pub type WeeklyHours = Hours where 0 < it <= 168

pub type Period = hour | year
pub data Pay { amount: Amount, per: Period }

// What a rate comes to in a year of such weeks, in hundredths of a cent.
pub spec fn per_year(rate: Pay, hours: WeeklyHours) -> Int {
  if rate.per is :hour { rate.amount.units * hours.units * 52 } else { rate.amount.units * 100 }
}

// A share `hours / full_hours` of the job's yearly pay is at least what's wanted for those hours.
pub spec fn covers(offered: Pay, full_hours: WeeklyHours, hours: WeeklyHours, wanted: Pay) -> Bool {
  per_year(offered, full_hours) * hours.units >= per_year(wanted, hours) * full_hours.units
}

// Whether a job that offers this pay for a week of `full_hours` gives what's wanted to someone who
// works `hours` of them. A salary is paid pro rata.
pub fn is_enough(offered: Pay, full_hours: WeeklyHours, hours: WeeklyHours, wanted: Pay) -> Bool {
  claim result == covers(offered, full_hours, hours, wanted)

  // Amounts are in cents and hours in hundredths. Nothing is divided, so nothing is rounded.
  have = offered.amount.units
  want = wanted.amount.units
  match (offered.per, wanted.per) {
    (:hour, :hour) => have >= want
    (:hour, :year) => have * hours.units * weeks_per_year >= want * 100
    (:year, :hour) => have * 100 >= want * full_hours.units * weeks_per_year
    (:year, :year) => have * hours.units >= want * full_hours.units
  }
}
