// Dates as spreadsheets and admin consoles write them.
import time { Date }

// Which comes first in a date such as 3/4/2026.
pub table DateOrder | label: Str {
  day_first         | "Day first (31/12/2026)"
  month_first       | "Month first (12/31/2026)"
}

pub type DateError = malformed | ambiguous | other_order

const month_names = [
  "january", "february", "march", "april", "may", "june", "july", "august", "september", "october",
  "november", "december",
]

// Reads a date, and ignores a time after it. Without an `order`, a date that could be either of two
// days is refused, since a wrong guess could make an idle account look busy.
pub fn read_date(text: Str, order: DateOrder?) -> Date {
  if Date.parse(text.first_bytes(10)) is some(date) { return date }

  spaced =
    text.lower_ascii().replace("/", " ").replace("-", " ").replace(".", " ").replace(",", " ")
  [first, second, third, ..] = spaced.words().list() else fail DateError.malformed
  if first.size == 4 and first.to_int() is not none {
    return date_of(first, second, third) else fail DateError.malformed
  }

  (day_first, month_first) = (date_of(third, second, first), date_of(third, first, second))
  either = day_first else month_first else fail DateError.malformed
  names_month = first.to_int() is none or second.to_int() is none
  if names_month { return either }
  match order {
    some(:day_first) => day_first else fail DateError.other_order
    some(:month_first) => month_first else fail DateError.other_order
    none if month_first is some(other) and other != either => fail DateError.ambiguous
    none => either
  }
}

fn date_of(year: Str, month: Str, day: Str) -> Date? {
  full_year = match year.size {
    2 => "20{year}"
    4 => "{year}"
    else => return none
  }

  Date.of(try full_year.to_int(), try month_number(month), try day.to_int())
}

fn month_number(word: Str) -> Int? {
  if word.size < 3 { return word.to_int() }
  (try month_names.find_where(name => name.starts_with(word))) + 1
}
