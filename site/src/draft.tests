// The day that the lists are taken to have been exported.
import clock { FakeClock }
import test_tabs { BrowserTab, open_tab, wait }
import time { Date }
import ./company { clerks_without_logins }
import ./steps { close, put, start }

// It's 09:00 on 2026-09-30.
with test_tabs
with Clock = FakeClock { ms: 1_790_758_800_000 }

fn pasted_in_september() -> BrowserTab {
  tab = open_tab("/")
  put(tab, "Staff list", clerks_without_logins)
  put(
    tab,
    "Accounts",
    "Email,Tool,Role,Last sign-in / bo@,Wiki,Member,2026-07-10 / cy@,Wiki,Member,2026-09-29 / di@,Wiki,Member,2026-09-29",
  )
  tab.type("You are", "Ann Lee")
  tab
}

fn nine_days_later(tab: BrowserTab) -> BrowserTab {
  tab.close()
  wait(9 * 24h)
  open_tab("/")
}

test "a date that was left alone is still the lists' date on a later day" {
  (first, starts_at_once) = (pasted_in_september(), each(true, false))
  if starts_at_once { start(first) }
  tab = nine_days_later(first)
  if starts_at_once { close(tab) }
  expect tab.value("Lists exported on") == "2026-09-30"
  start(tab)
  expect tab.is_visible("Q3 2026 review") and tab.is_visible("Keep 3 ordinary")

  close(tab)
  for step in ["Clear the lists", "Discard"] { tab.click(step) }
  expect tab.value("Lists exported on") == "2026-10-09"
}

test "lists that an older version saved take their review's date, or else keep the one they show" {
  (first, was_started) = (pasted_in_september(), each(true, false))
  if was_started { start(first) }
  (saved, field) = (first.stored(:local, "draft") else "", `"pasted_on":"2026-09-30",`)
  expect saved.contains(field)
  first.store(:local, "draft", saved.replace(field, ""), is_heard: false)

  tab = nine_days_later(nine_days_later(first))
  if was_started { close(tab) }
  expect tab.value("Lists exported on") == if was_started { "2026-09-30" } else { "2026-10-09" }
}

type Box = staff | accounts
type Step = fill(Box) | empty(Box) | type_date | clear | stay_overnight | come_back_tomorrow
type FewSteps = List<Step> where it.size <= 8

table label(box: Box) -> Str {
  :staff    => "Staff list"
  :accounts => "Accounts"
}

test "the date is today's until it's typed or a list is filled, and then stays" (steps: FewSteps) {
  set_time_limit(120s)
  var tab = open_tab("/"), day = Date { year: 2026, month: 9, day: 30 }
  var expected = day, is_typed = false, filled = Set<Box>()
  for step in steps {
    match step {
      :fill(box) => {
        tab.paste(label(box), "Name")
        filled.add(box)
      }
      :empty(box) => {
        tab.type(label(box), "")
        filled.swap_remove(box)
      }
      :type_date => {
        (expected, is_typed) = (Date { year: 2026, month: 6, day: 30 }, true)
        tab.type("Lists exported on", "{expected}")
      }
      :clear => if not filled.is_empty() {
        for press in ["Clear the lists", "Discard"] { tab.click(press) }
        (filled, is_typed) = (Set(), false)
      }
      :stay_overnight => wait(24h)
      :come_back_tomorrow => {
        tab.close()
        wait(24h)
        tab = open_tab("/")
      }
    }

    if step is :stay_overnight | :come_back_tomorrow {
      day = day.plus_days(1) else panic("that's a date")
    }

    if filled.is_empty() and not is_typed { expected = day }
    expect tab.value("Lists exported on") == "{expected}"
  }
}
