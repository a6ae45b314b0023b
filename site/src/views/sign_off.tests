import csv
import test_tabs { BrowserTab, css, open_tab, wait }
import ../steps { last_download, open_busy_sample, open_sample, paste, review_as, sign, start }

with test_tabs

test "a signed review lists what was left unreviewed, and can't be changed" {
  tab = open_busy_sample()
  sign(tab)
  tab.reload()
  expect tab.texts(css(".statement")) == [
    "This review covers 77 accounts, as listed on 2026-12-31: 1 to keep, 2 to remove and 74 left unreviewed. No reviewer judged their own access.",
  ]
  expect tab.is_visible("Signed off by Maya Okafor on Mar 1, 2027")

  tab.click("Victor Hale, Salesforce")
  expect not tab.is_visible("Withdraw the verdict")
  tab.click("Close")
  tab.click("Queue")
  expect tab.is_visible("This review is signed off")
}

test "signing ends Undo" {
  tab = open_busy_sample()
  expect tab.is_visible("Undo")
  sign(tab)
  tab.click("Queue")
  expect not tab.is_visible("Undo")
}

test "only the lead can sign, and she can think better of it" {
  tab = open_busy_sample()
  tab.click("Record")
  tab.click("Sign off")
  tab.click("Cancel")
  review_as(tab, "Ruth Abara")
  expect tab.is_disabled("Sign off")
}

test "a review that changes while the question is open isn't signed" {
  tab = open_sample()
  tab.click("Record")
  tab.click("Sign off")
  open_tab("/").click("Keep")
  tab.click("Sign it")
  expect tab.is_visible("The review has just changed. Read it again before you sign.")
  expect tab.is_visible("For Maya Okafor to sign")
}

test "the downloads have every account, and the printable one says whether it's signed" {
  tab = open_busy_sample()
  tab.type("Note", "<script>")
  tab.click("Keep")
  tab.click("Record")
  tab.click("Printable record")
  expect last_download(tab).contains("Draft: not signed off.")

  sign(tab)
  tab.click("Printable record")
  parts = last_download(tab).split_text("<h2>").map(part => "{part}")
  expect parts[0].contains("Signed off by Maya Okafor on 2027-03-01.")
  expect parts[1..].map(part => "{part.cut('<').0}: {part.split_text("<tr><td>").size - 1} rows")
    == ["Remove (2): 2 rows", "Unreviewed (73): 73 rows", "Keep (2): 2 rows"]
  expect parts[3].contains("&lt;script&gt;")

  tab.click("Spreadsheet")
  rows = csv.rows(last_download(tab), ',')
  expect rows.size == 78 and Set.of(rows.map(row => (row[0], row[1]))).size == 78
}

// Returns the rows of the record's spreadsheet, and then those of the removal list.
fn both_spreadsheets(tab: BrowserTab) -> List<Text> {
  var rows = List<Text>()
  for (screen, button) in [("Record", "Spreadsheet"), ("Removals", "Download the list")] {
    tab.click(screen)
    tab.click(button)
    rows += csv.rows(last_download(tab), ',').map(row => row.join("|"))
  }

  rows
}

test "both spreadsheets say who signed off and when, and are blank there until then" {
  tab = paste("Login,Tool / bo,Wiki / cy,Wiki")
  start(tab)
  tab.click("Remove")
  headings = "Tool|Login|Person|Job|Role|What stood out|Verdict|Judged by|On|Notes|Signed off by|Signed off on"
  bos = "Wiki|bo|Bo Ek|Clerk|||Remove|Ann Lee|2027-03-01|"
  cys = "Wiki|cy|Cy Oh|Clerk|||Unreviewed|||"
  expect both_spreadsheets(tab) == [headings, "{bos}||", "{cys}||", headings, "{bos}||"]

  wait(24h)
  sign(tab)
  wait(24h)
  signed = "Ann Lee|2027-03-02"
  expect both_spreadsheets(tab)
    == [headings, "{bos}|{signed}", "{cys}|{signed}", headings, "{bos}|{signed}"]
}
