// What a role's name suggests about its powers.
import unicode

const powers: List<Text> = ["admin", "owner", "superuser", "root"]
const denials: List<Text> = ["non", "no", "not", "not a", "not an"]

// README.md's rule. It repeats the words on purpose, so that one slip can't change both.
pub spec fn sounds_like_admin(role: Str) -> Bool {
  text = role.lower_ascii().replace("-", " ").replace("_", " ").replace("\u{a0}", " ")
  is_affirmed(text, "admin")
    or is_affirmed(text, "owner")
    or is_affirmed(text, "superuser")
    or is_affirmed(text, "root")
}

spec fn is_affirmed(text: [u8], power: Str) -> Bool {
  any at in 0..=text.size { appears_at(text, power, at) and not is_denied_by(text[..at]) }
}

spec fn is_denied_by(before: [u8]) -> Bool {
  words = if before.ends_with(" ") { before[..before.size - 1] } else { before }
  is_last_word(words, "non")
    or is_last_word(words, "no")
    or is_last_word(words, "not")
    or is_last_word(words, "not a")
    or is_last_word(words, "not an")
}

spec fn is_last_word(text: [u8], word: Str) -> Bool {
  text.ends_with(word) and not ends_in_letter(text[..text.size - word.size])
}

pub fn is_admin_role(role: Str) -> Bool {
  claim result == sounds_like_admin(role)

  text = plain(role)
  powers.any(power => has_undenied(text, power))
}

// Whether the role mentions this power at least once without denying it.
pub fn affirms(role: Str, power: Str) -> Bool { has_undenied(plain(role), power) }

fn plain(role: Str) -> Text {
  role.lower_ascii().replace("-", " ").replace("_", " ").replace("\u{a0}", " ")
}

fn has_undenied(text: [u8], power: Str) -> Bool {
  claim result == is_affirmed(text, power)

  if not text.contains(power) { return false }
  for at in 0..text.size + 1 {
    if text[at..].starts_with(power) and not ends_in_denial(text[..at]) { return true }
  }

  false
}

// A denial is a whole word, so "casino" doesn't end in one.
fn ends_in_denial(text: [u8]) -> Bool {
  claim result == is_denied_by(text)

  words = text.strip_suffix(" ") else text
  denials.any(denial => words.strip_suffix(denial) is some(rest) and not ends_in_letter(rest))
}

fn ends_in_letter(bytes: [u8]) -> Bool {
  var text = bytes.utf8() else panic("a role is only cut before an ASCII word")
  unicode.is_letter(text.next_back() else return false)
}
