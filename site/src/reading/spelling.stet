// When two spellings of a name, a job, a tool or a heading are the same.
import unicode

// Leaves out case, spacing, and what text picks up when it's copied from a web page or a document.
pub fn spelling_key(text: Str) -> Text {
  var plain = ""
  for char in text.chars {
    if char <= '~' {
      plain.push_char(char)
    } else if char is '\u{2018}' | '\u{2019}' | '\u{2bc}' {
      plain.add("'")
    } else if not unicode.is_default_ignorable(char) {
      plain.push_char(if char.is_space() { ' ' } else { char })
    }
  }

  unicode.name_key(plain.words().list().join(" "))
}

// The key for what a person goes by, in which "LEE, Ann" and "Ann  Lee" are the same.
pub fn alias(text: Str) -> Text {
  (family, given) = text.cut(',')
  spelling_key("{given else ""} {family}")
}
