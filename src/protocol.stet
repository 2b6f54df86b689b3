// Turns the lines that clients send into values. README.md describes the protocol.
import ./fields { Fields, Invalid }
import ./matching { Profile }

pub const max_line_size = 16 << 10
const max_profile_names = 100

// Splits a line into its first word and the rest. Returns none unless it's all printable text,
// since parts of it are sent on, where a control character could pass for the end of a line.
pub fn split_command(line: [u8]) -> (Str, Str)? {
  text = try line.utf8()
  if text.chars.any(char => char.is_unsafe_to_print()) { return none }
  (command, rest) = text.trim().cut(' ')
  (command, (rest else "").trim())
}

pub fn parse_profile(text: Str) -> Profile fails Invalid {
  var given = Fields.parse(text)
  profile = Profile { skills: Set.of(given.names("skills", max_profile_names)) }
  given.check_all_read()
  profile
}
