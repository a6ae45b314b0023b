import test_tabs { css }
import ./company { clerks_and_leaver, end_of_q3 }
import ./steps { answer, paste, signed_file, start }

with test_tabs

test "each download is named after the day that its lists were exported" {
  set_time_limit(120s)
  tab = paste(
    "Email,Tool / bo@,Wiki / cy@,Wiki / di@,Wiki",
    staff: clerks_and_leaver,
    export_date: end_of_q3,
  )
  start(tab)
  answer(tab, "Bo Ek · Wiki", "Remove")
  for step in ["Keep 2 ordinary", "Keep them"] { tab.click(step) }
  expect tab.texts(css(".last-step")) == ["Kept 2 accounts."]

  for step in ["Removals", "Download the list", "Record", "Spreadsheet", "Printable record"] {
    tab.click(step)
  }

  _ = signed_file(tab)
  expect tab.downloads().map(file => file.name)
    == ["removals.csv", "record.csv", "record.html", "review.json"].map(
      name => "access-2026-09-30-{name}"
    )
}
