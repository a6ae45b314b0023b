// What a role's name suggests about its powers.
import unicode

const powers: List<Text> = ["admin", "owner", "superuser", "root"]
const denials: List<Text> = ["non", "no", "not", "not a", "not an"]

pub fn is_admin_role(role: Str) -> Bool { powers.any(power => affirms(role, power)) }

// Whether the role mentions this power at least once without denying it.
pub fn affirms(role: Str, power: Str) -> Bool {
  lower = role.lower_ascii()
  if not lower.contains(power) { return false }
  plain = lower.replace("-", " ").replace("\u{a0}", " ")
  parts = plain.split_text(power)
  var before = ""
  for part in parts[..parts.size - 1] {
    before += part
    if not ends_in_denial(before.trim_suffix(" ")) { return true }
    before += power
  }

  false
}

// A denial is a whole word, so "casino" doesn't end in one.
fn ends_in_denial(text: Str) -> Bool {
  denials.any(denial => {
    var rest = text.strip_suffix(denial) else return false
    not unicode.is_letter(rest.next_back() else return true)
  })
}
