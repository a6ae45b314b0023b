test "a date is read in any of the usual forms" {
  text = each(
    "2026-03-25",
    "2026-03-25T09:30:00Z",
    "2026/3/25",
    "25 Mar 2026",
    "25-Mar-26",
    "March 25, 2026 9:30 AM",
    "25.03.2026",
    "3/25/2026",
  )
  expect "{read_date(text, none)}" == "2026-03-25"
}

test "a date that could be two days needs an order" {
  expect read_date("3/4/2026", none) fails :ambiguous
  expect "{read_date("3/4/2026", :day_first)}" == "2026-04-03"
  expect "{read_date("3/4/2026", :month_first)}" == "2026-03-04"
  expect "{read_date("4/4/2026", none)}" == "2026-04-04"
  expect "{read_date("June 3 2026", :day_first)}" == "2026-06-03"
}

test "what isn't a date is refused" {
  expect read_date(
    each("", "soon", "2026-02-30", "13/13/2026", "3/4", "1/2/345"),
    :day_first,
  ) fails :malformed
}

test "any date of this century reads back" (days: u16) {
  date = Date { year: 2000, month: 1, day: 1 }.plus_days(days % 36_500) else panic("that's a date")
  expect read_date("{date.day}/{date.month}/{date.year}", :day_first) == date
  expect read_date("{date.month}/{date.day}/{(date.year % 100).zero_pad(2)}", :month_first) == date
}

test "with an order, a date in numbers is read that way or not at all" {
  order = each(DateOrder.day_first, :month_first)
  for first in 1..=31 {
    for second in 1..=31 {
      (day, month) = if order == :day_first { (first, second) } else { (second, first) }
      found: Date? = read_date("{first}/{second}/2026", order) catch _ { none }
      expect found == Date.of(2026, month, day)
    }
  }
}
