// Reads the `key=value` words that follow a command.
import unicode
import ./matching { HoursRange, Name, Percent }
import ./pay { Amount, Hours, Money, Pay, Period, WeeklyHours }

const max_name_size = 64
const max_days_open = 90
const digits = ascii_set("0123456789")

// Why a request was refused, in words for the client.
pub data Invalid { reason: Text }

// The fields that haven't been read yet.
pub type Fields { unread: Map<Text, Text> }

pub fn Fields.parse(text: Str) -> Fields fails Invalid {
  var unread = Map<Text, Text>()
  for word in text.words() {
    (key, after_key) = word.cut('=')
    value = after_key else fail Invalid { reason: "expected key=value, but found {word}" }
    if unread.has(key) { fail Invalid { reason: "{key} is given twice" } }
    unread[key] = value
  }

  Fields { unread }
}

// Call this last. A misspelled condition has to be refused, or it would silently not apply.
pub fn Fields.check_all_read(self) fails Invalid {
  for key, _ in @unread { fail Invalid { reason: "unknown field {key}" } }
}

// Returns none if the field is absent. `expected` describes the values that `parse` accepts.
fn Fields.optional<T: Owned>(edit self, key: Str, expected: Str, parse: fn(Str) -> T?) -> T?
    fails Invalid {
  text = try @unread.swap_remove(key)
  value = parse(text) else fail Invalid { reason: "{key} must be {expected}" }
  some(value)
}

pub fn missing(key: Str) -> Invalid { Invalid { reason: "{key} is required" } }

// ## Kinds of field
// Each of these returns none if the field is absent.

pub fn Fields.yes_or_no(edit self, key: Str) -> Bool? fails Invalid {
  @optional(key, "yes or no", text => match text {
    "yes" => some(true)
    "no" => false
    else => none
  })
}

pub fn Fields.percent(edit self, key: Str) -> Percent? fails Invalid {
  @optional(key, "a whole percentage, from 0 to 100", text => Percent.of(try text.parse_digits(10)))
}

pub fn Fields.pay(edit self, key: Str) -> Pay? fails Invalid {
  @optional(key, "like 25.50/hour or 52000/year, up to {pay.max_amount}", text => {
    (amount, period) = text.cut('/')
    Pay { amount: try parse_amount(amount), per: try Period.from_name(try period) }
  })
}

// `Money.read` allows zeros past the cents, but whoever writes 52.000 may well mean 52000.
fn parse_amount(text: Str) -> Amount? {
  (_, after_point) = text.cut('.')
  if (after_point else "").skip(0, digits) > 2 { return none }
  Amount.of(try Money.read(text))
}

pub fn Fields.hours(edit self, key: Str) -> WeeklyHours? fails Invalid {
  @optional(key, "a number like 37.5, over 0 and up to 168", parse_weekly_hours)
}

pub fn Fields.hours_range(edit self, key: Str) -> HoursRange? fails Invalid {
  @optional(key, "a range like 20-37.5, within 0-168", text => {
    (low, high) = text.cut('-')
    least = try Hours.read(low)
    most = try parse_weekly_hours(try high)
    if 0 <= least <= most { HoursRange { least, most } } else { none }
  })
}

fn parse_weekly_hours(text: Str) -> WeeklyHours? { WeeklyHours.of(try Hours.read(text)) }

pub fn Fields.time_open(edit self, key: Str) -> Duration? fails Invalid {
  @optional(key, "like 30d, 12h, 5m or 10s, up to {max_days_open}d", text => {
    number_size = text.skip(0, digits)
    unit = try time_unit(text[number_size..])
    count = try text[..number_size].parse_digits(10)
    if 1 <= count <= 24h * max_days_open / unit { some(unit * count) } else { none }
  })
}

table time_unit(letter: Str) -> Duration? {
  "s"  => 1s
  "m"  => 1m
  "h"  => 1h
  "d"  => 24h
  else => none
}

pub fn Fields.name(edit self, key: Str) -> Name? fails Invalid {
  @check_characters(key)
  @optional(key, "a name of 1 to {max_name_size} bytes", parse_name)
}

// Reads names with commas between them, and drops any repeats.
pub fn Fields.names(edit self, key: Str, max_count: Int) -> List<Name>? fails Invalid {
  @check_characters(key)
  expected = "up to {max_count} names of 1 to {max_name_size} bytes, with commas between them"
  @optional(key, expected, text => parse_names(text, max_count))
}

// These would make a name look right, and match nobody. Some languages spell with the two joiners.
fn is_misleading(char: Char) -> Bool {
  char is '\u{ff0c}' | '\u{3001}'
    or (unicode.is_default_ignorable(char) and char is not '\u{200c}' | '\u{200d}')
}

fn Fields.check_characters(self, key: Str) fails Invalid {
  text = @unread.get(key) else return
  char = text.chars.first_where(is_misleading) else return
  fail Invalid { reason: "{key} has the character U+{Int(char).hex(4).upper_ascii()}" }
}

fn parse_names(text: Str, max_count: Int) -> List<Name>? {
  var names = List<Name>()
  if text.is_empty() { return names }
  for part in text.split(',') {
    names.push_unique(try parse_name(part))
    if names.size > max_count { return none }
  }

  names
}

pub fn parse_name(text: Str) -> Name? {
  name = unicode.name_key(text)
  has_separator = name.chars.any(char => char.is_space() or char is ',' | '=' | '|')
  if 1 <= name.size <= max_name_size and not has_separator { name } else { none }
}
