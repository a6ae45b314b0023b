import csv
import test_tabs { css }
import ../steps { last_download, open_busy_sample, open_sample }

with test_tabs

test "the list starts empty" {
  tab = open_sample()
  tab.click("Removals")
  expect tab.is_visible("Accounts that you remove will be listed here.")
  expect tab.is_disabled("Download the list")
}

test "the list and its download have just the removals, with any successor" {
  tab = open_busy_sample()
  tab.click("Removals")
  expect tab.texts(css("[href='/removals'] .badge")) == ["2"]
  expect tab.texts(css("tbody tr")) == [
    "Gusto Priya Nair priya@fernhill.example Admin First make Ruth Abara an administrator. Reason: “Moved to sales”",
    "Salesforce Victor Hale victor@fernhill.example Admin",
  ]

  tab.click("Download the list")
  rows = csv.rows(last_download(tab), ',')
  expect rows.size == 3 and rows[1][9].starts_with("First make Ruth Abara an administrator.")
  expect rows[2].join("|")
    == "Salesforce|victor@fernhill.example|Victor Hale|Account executive (left)|Admin|Has left|Remove|Maya Okafor|2027-03-01|||"
}
