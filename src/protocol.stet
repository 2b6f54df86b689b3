// Turns lines into values and back. README.md describes the protocol.
import time
import ./board { Advert, Posting }
import ./broker { Receipt }
import ./concessions { Concession }
import ./fields { Fields, Invalid }
import ./matching { HoursRange, Offer, Profile }
import ./notices { Notice }
import ./pay { Pay }
import ./report { Figure }

pub const max_line_size = 16 << 10
const max_profile_names = 100
const max_offer_skills = 20
const max_description_size = 2_000
const default_raise = 10

// Splits a line into its first word and the rest. Returns none unless it's all printable text,
// since parts of it are sent on, where a control character could pass for the end of a line.
pub fn split_command(line: [u8]) -> (Str, Str)? {
  text = try line.utf8()
  if text.chars.any(char => char.is_unsafe_to_print()) { return none }
  (command, rest) = text.trim().cut(' ')
  (command, (rest else "").trim())
}

pub fn parse_profile(text: Str) -> Profile fails Invalid {
  var given = Fields.parse(text)
  profile = Profile {
    skills: Set.of(given.names("skills", max_profile_names) else []),
    min_pay: given.pay("pay") else Pay { amount: 0, per: :hour },
    hours: given.hours_range("hours") else HoursRange { least: 0, most: 168 },
    places: given.names("places", max_profile_names).map(names => Set.of(names)),
    max_travel: given.percent("travel") else 100,
  }

  given.check_all_read()
  profile
}

pub fn parse_advert(text: Str) -> Advert fails Invalid {
  (terms, after_terms) = text.cut('|')
  description = (after_terms else "").trim()
  if not (1 <= description.size <= max_description_size) {
    fail Invalid { reason: "end with | and a description of 1 to {max_description_size} bytes" }
  }

  var given = Fields.parse(terms)
  skills = given.names("skills", max_offer_skills) else []
  rate = given.pay("pay") else fail fields.missing("pay")
  hours = given.hours("hours") else fail fields.missing("hours")
  max_hours = given.hours("max-hours") else hours
  if max_hours < hours { fail Invalid { reason: "max-hours must be at least hours" } }

  offer = Offer {
    skills,
    pay: rate,
    hours,
    max_hours,
    allows_part_time: given.yes_or_no("part-time") else false,
    place: given.name("place") else fail fields.missing("place"),
    allows_remote: given.yes_or_no("remote") else false,
    travel: given.percent("travel") else 0,
  }

  raise = given.percent("raise") else default_raise
  open_for = given.time_open("open")
  given.check_all_read()
  Advert { offer, description, raise, open_for }
}

// Splits off the posting's number that a request begins with, which is none if it isn't a number.
pub fn split_id(text: Str) -> (Int?, Str) {
  (number, rest) = text.cut(' ')
  (number.parse_digits(10), rest else "")
}

pub fn check_no_fields(text: Str) fails Invalid { Fields.parse(text).check_all_read() }

pub fn format_notice(notice: Notice) -> Text {
  match notice {
    :posting(posting) => format_posting("posting", posting)
    :revised(posting) => format_posting("revised", posting)
    :closed(id) => "closed {id}\n"
  }
}

fn format_posting(word: Str, posting: Posting) -> Text {
  Posting { id, employer, offer, description, .. } = posting
  "{word} {id} from={employer} {format_offer(offer)} | {description}\n"
}

// An open posting, as its employer sees it.
pub fn format_listed(posting: Posting) -> Text {
  closes_at = posting.closes_at else panic("a one-off posting is never open")
  closes = time.Timestamp.of(closes_at.round_down(1s))
  "open {posting.id} closes={closes} {format_offer(posting.offer)} | {posting.description}\n"
}

fn format_offer(offer: Offer) -> Text {
  words = [
    "pay={format_pay(offer.pay)}",
    format_hours(offer),
    "part-time={yes_or_no(offer.allows_part_time)}",
    "place={offer.place}",
    "remote={yes_or_no(offer.allows_remote)}",
    "travel={offer.travel}",
    "skills={offer.skills.join(",")}",
  ]
  words.join(" ")
}

fn format_hours(offer: Offer) -> Text {
  hours = "hours={offer.hours.text().without_trailing_zeros()}"
  if offer.max_hours == offer.hours { return hours }
  "{hours} max-hours={offer.max_hours.text().without_trailing_zeros()}"
}

// `word` begins the first line.
pub fn format_receipt(word: Str, receipt: Receipt) -> Text {
  var text = "{word} {receipt.posting_id}\nreach {format_figure(receipt.report.reach)}\n"
  if receipt.newly_reached is some(figure) { text.add("new {format_figure(figure)}\n") }
  for gain in receipt.report.gains {
    text.add("gain {format_figure(gain.figure)} {format_concession(gain.concession)}\n")
  }

  text + "end\n"
}

fn format_figure(figure: Figure) -> Text {
  match figure {
    :shown(count) => "{count}"
    :withheld => "withheld"
  }
}

fn format_concession(concession: Concession) -> Text {
  match concession {
    :raise_pay(higher) => "pay={format_pay(higher)}"
    :allow_part_time => "part-time=yes"
    :allow_full_time => "max-hours={concessions.full_time.text().without_trailing_zeros()}"
    :allow_remote => "remote=yes"
    :end_travel => "travel=0"
    :drop_skill(skill) => "drop-skill={skill}"
  }
}

fn format_pay(rate: Pay) -> Text { "{rate.amount}/{rate.per.name}" }

fn yes_or_no(flag: Bool) -> Str {
  if flag { "yes" } else { "no" }
}
