fn profile_error(text: Str) -> Text {
  _ = parse_profile(text) catch e { return e.reason }
  "accepted"
}

fn numbered_names(count: Size) -> Text { List.filled_by(count, i => "name{i}").join(",") }

test "a command is split from its fields, if the line is printable" {
  expect split_command(" subscribe  skills=sql ") is some(("subscribe", "skills=sql"))
  expect split_command("subscribe") is some(("subscribe", ""))
  expect split_command("subscribe skills=a\rb") is none
  expect split_command([0xff]) is none
}

test "names are the same whatever their case, and however an accent was typed" {
  profile = parse_profile("skills=SQL,sql,C++,Caf\u{e9},cafe\u{301}")
  expect profile.skills.size == 3
  expect profile.skills == parse_profile("skills=sql,c++,caf\u{e9}").skills
}

test "a field that is malformed, repeated or unknown is refused" {
  expect profile_error("sql") == "expected key=value, but found sql"
  expect profile_error("skills=a skills=b") == "skills is given twice"
  expect profile_error("skils=a") == "unknown field skils"
}

test "a profile has up to 100 skills of up to 64 bytes" {
  expect profile_error("skills={each("", numbered_names(100), "x".repeat(64))}") == "accepted"
  expect profile_error("skills={each("a,,b", "a|b", numbered_names(101), "x".repeat(65))}")
    == "skills must be up to 100 names of 1 to 64 bytes, with commas between them"
}

test "two skills with a no-break or a wide space between them aren't taken for one" {
  expect profile_error("skills=sql{each("\u{a0}", "\u{3000}")}rust").starts_with("skills must be ")
}

// The fields that every advert needs.
const job = "pay=25/hour hours=40 place=york"

fn advert_error(text: Str) -> Text {
  _ = parse_advert(text) catch e { return e.reason }
  "accepted"
}

test "an advert ends with a description of up to 2,000 bytes" {
  expect parse_advert("{job} | Pay = fair | apply now").description == "Pay = fair | apply now"
  expect advert_error("{job} | {"x".repeat(2000)}") == "accepted"
  expect advert_error(each("{job}", "{job} | ", "{job} | {"x".repeat(2001)}"))
    == "end with | and a description of 1 to 2000 bytes"
}

test "an advert asks for up to 20 skills" {
  expect advert_error("{job} skills={numbered_names(20)} | Job") == "accepted"
  expect advert_error("{job} skills={numbered_names(21)} | Job")
    .starts_with("skills must be up to 20 ")
}

test "an advert's place, remote work and travel are checked" {
  expect advert_error("pay=25/hour hours=40 | Job") == "place is required"
  expect advert_error("pay=25/hour hours=40 place={each("", "york,leeds")} | Job")
    == "place must be a name of 1 to 64 bytes"
  expect advert_error("{job} remote=maybe | Job") == "remote must be yes or no"
  expect advert_error("{job} travel={each("", "-1", "101", "2.5", "9".repeat(30))} | Job")
    == "travel must be a whole percentage, from 0 to 100"
}

test "open is a whole number of seconds, minutes, hours or days, from 1s to 90d" {
  expect parse_advert("{job} | Job").open_for is none
  for (given, time) in [("1s", 1s), ("5m", 5m), ("12h", 12h), ("030d", 720h)] {
    expect parse_advert("{job} open={given} | Job").open_for == time
  }

  expect parse_advert("{job} open={each("90d", "2160h", "129600m", "7776000s")} | Job").open_for
    == 2160h
}

test "any other value of open is refused" {
  out_of_range = ["0s", "0d", "91d", "2161h", "129601m", "7776001s", "9223372036854775807d"]
  malformed = ["", "d", "30", "1.5h", "-1d", "+1d", "1D", "1w", "10ms", "1d1h", "1e1s", "1\u{e9}"]
  given = if each(false, true) { each(out_of_range) } else { each(malformed) }
  expect advert_error("{job} open={given} | Job")
    == "open must be like 30d, 12h, 5m or 10s, up to 90d"
}

test "pay needs a period, and whole cents within the limit" {
  given = each("25", "25/day", "/hour", "-1/hour", "25.001/hour", "1000000000.01/year", "1e99/year")
  expect profile_error("pay={given}")
    == "pay must be like 25.50/hour or 52000/year, up to 1000000000"
  expect advert_error("hours=40 place=york | Job") == "pay is required"
}

// What a seeker and an employer are each taken to mean by this pay, in cents, or none if it's
// refused.
fn cents_read(rate: Str) -> (Int?, Int?) {
  wanted = some(parse_profile("pay={rate}").min_pay.amount.units) catch _ { none }
  offered = some(
    parse_advert("pay={rate} hours=40 place=york | Job").offer.pay.amount.units
  ) catch _ {
    none
  }

  (wanted, offered)
}

type Whole = Int where 0 <= it < 1_000_000_000

test "however pay's digits are grouped, it's refused or taken as what was meant" (drawn: Whole) {
  whole = drawn - drawn % each(1, 10, 100, 1000)
  amount = whole.with_commas().replace(",", each(".", ",", "'", "_", "\u{a0}"))
  read = cents_read("{amount}/{each("hour", "year")}")
  expect read == (none, none) or read == (some(whole * 100), some(whole * 100))
}

test "pay is read exactly with up to two digits after its point, and refused with more" (
  whole: Whole,
  cents: u8,
) {
  places = each(0..=5)
  decimals = "{(cents % 100).zero_pad(2)}000"[..places]
  meant = if places <= 2 { "{whole}{decimals.pad_end(2, '0')}".to_int() } else { none }
  expect cents_read("{whole}.{decimals}/{each("hour", "year")}") == (meant, meant)
}

test "an exponent doesn't count as digits after pay's point, or excuse them" {
  expect cents_read("5.25e4/year") == (some(52_500_00), some(52_500_00))
  expect cents_read("52.000e0/year") == (none, none)
}

test "hours have to fit in a week" {
  expect profile_error("hours={each("40", "40-20", "0-0", "-5-20", "20-168.01", "20-")}")
    == "hours must be a range like 20-37.5, within 0-168"
  expect advert_error("pay=25/hour place=york hours={each("0", "168.01", "20-40")} | Job")
    == "hours must be a number like 37.5, over 0 and up to 168"
  expect advert_error("pay=25/hour place=york | Job") == "hours is required"
}

test "max-hours is written as hours is, and is at least hours" {
  expect advert_error("{job} max-hours={each("40", "40.01", "168")} | Job") == "accepted"
  expect advert_error("{job} max-hours=39.99 | Job") == "max-hours must be at least hours"
  expect advert_error("{job} max-hours={each("", "0", "168.01", "40.001", "40-50")} | Job")
    == "max-hours must be a number like 37.5, over 0 and up to 168"
}

test "a posting shows max-hours straight after hours, and only if it's more" {
  expect format_offer(parse_advert("max-hours=42.50 {job} | Job").offer)
    .contains(" hours=40 max-hours=42.5 part-time=no ")
  expect format_offer(parse_advert("{job} {each("", "max-hours=40")} | Job").offer)
    .contains(" hours=40 part-time=no ")
}

test "a posting shows the seeker the very terms that were matched" (terms: Offer) {
  offer = Offer { ..terms, place: "york", skills: ["rust", "c++"] }
  expect parse_advert("{format_offer(offer)} | Job").offer == offer
}

// ## Invisible characters

// Default_Ignorable_Code_Point from Unicode's DerivedCoreProperties.txt, less the two joiners, and
// then the two commas.
const refused_ranges: List<(Int, Int)> = [
  (0xad, 0xad),
  (0x34f, 0x34f),
  (0x61c, 0x61c),
  (0x115f, 0x1160),
  (0x17b4, 0x17b5),
  (0x180b, 0x180f),
  (0x200b, 0x200b),
  (0x200e, 0x200f),
  (0x202a, 0x202e),
  (0x2060, 0x206f),
  (0x3164, 0x3164),
  (0xfe00, 0xfe0f),
  (0xfeff, 0xfeff),
  (0xffa0, 0xffa0),
  (0xfff0, 0xfff8),
  (0x1bca0, 0x1bca3),
  (0x1d173, 0x1d17a),
  (0xe0000, 0xe0fff),
  (0x3001, 0x3001),
  (0xff0c, 0xff0c),
]

// Each field that holds names, and what becomes of this value in it.
fn name_errors(value: Str) -> List<(Text, Text)> {
  [
    ("skills", profile_error("skills={value}")),
    ("places", profile_error("places={value}")),
    ("skills", advert_error("{job} skills={value} | Job")),
    ("place", advert_error("pay=25/hour hours=40 place={value} | Job")),
  ]
}

test "every field of names refuses just the invisible characters and wide commas, wherever they are" {
  for (first, last) in refused_ranges {
    for code in first - 1..=last + 1 {
      char = Char.of(u32(code)) else panic("not a character: {code}")
      is_refused = refused_ranges.any(((low, high)) => low <= code <= high)
      value = ["{char}sql", "s{char}ql", "sql{char}"][code % 3]
      for (field, error) in name_errors(value) {
        expect (error == "{field} has the character U+{code.hex(4).upper_ascii()}") == is_refused
      }
    }
  }
}

test "the first such character is named, whatever else is wrong with the names" {
  before = each("", "rust,", "a,,", "x".repeat(65), "a\u{200c}\u{200d}")
  for (field, error) in name_errors("{before}\u{e0041}b\u{ad}") {
    expect error == "{field} has the character U+E0041"
  }
}

test "the two joiners are allowed in a name" {
  expect name_errors("a\u{200c}b\u{200d}c").all(((_, error)) => error == "accepted")
}
