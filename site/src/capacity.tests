// Two quarters of 500 people and 5,000 accounts, with a note on every verdict.
import json
import test_tabs { css, open_tab }
import time { Date }
import ./company { lists_of }
import ./quarters { add_earlier }
import ./reading/lists { Lists, read_lists }
import ./reading/sheets { Sheet }
import ./rules/directory { PersonId }
import ./rules/entry { Choice, Verdict }
import ./rules/review { Review }
import ./steps { progress, saved_file, start }

with test_tabs

// Chromium gives a site this many characters.
const room = 5 * 1024 * 1024

const last_quarter = Date { year: 2026, month: 9, day: 30 }

fn email(person: Int) -> Text { "firstname.surname{person}@company.example" }

// Each person has a job of their own, so each account is an exception, which takes the most room.
fn large_lists() -> Lists {
  staff = List.filled_by(501, n => "Firstname Surname{n},{email(n)},Account executive {n}")
  held = List.filled_by(5000, n => "{email(1 + n / 10)},Software {n % 40}")
  lists_of(
    staff: "Name,Email,Job\n" + staff.join("\n"),
    accounts: "Email,Tool,Role,Granted\n" + held.map(it => "{it},Member,2024-01-01").join("\n"),
    sign_ins: "Email,Tool,Date\n" + held.map(it => "{it},2026-09-01").join("\n"),
  )
}

// Removes every tenth account, and keeps the rest.
fn finished(take review: Review) -> Text {
  (reviewer, date) = (review.lead, review.directory.as_of)
  for at, id in review.directory.account_ids() {
    choice: Choice = if at % 10 == 0 { :remove(none) } else { :keep }
    review.decide(id, Verdict {
      choice,
      reviewer,
      date,
      note: "Asked their manager about this one",
    })
  }

  review.sign_off(reviewer, date)
  json.encode(review)
}

test "two quarters of 5,000 accounts fit in the browser" {
  set_time_limit(300s)
  lists = large_lists()
  tab = open_tab("/")
  tab.type("Lists exported on", "2026-10-31")
  add_earlier(tab, finished(Review(read_lists(lists, last_quarter).directory, PersonId(0))))
  for sheet in Sheet.all { tab.paste(sheet.title, lists.text(sheet)) }
  tab.type("You are", "Firstname Surname0")
  start(tab)
  tab.reload()
  expect progress(tab) == "0 kept · 0 to remove · 5000 unreviewed"
  expect tab.texts(css(".batch")) == ["Keep again · 4500"]

  at_the_end = finished(json.decode<Review>(saved_file(tab)))
  beside_it = ["draft", "earlier"].sum(key => tab.stored(:local, key)?.size else 0)

  // That leaves a megabyte for longer notes, and for columns that aren't used.
  expect at_the_end.size + beside_it < room - 1_000_000
}
