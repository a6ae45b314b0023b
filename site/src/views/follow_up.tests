import csv
import test_tabs { BrowserTab, css }
import ../company { clerks }
import ../quarters { earlier_removals, five_accounts, follow, four_removals, start_earlier }
import ../steps {
  answer, choose, last_download, open_elsewhere, pick, queue, saved_file, sign, signed_file,
}

with test_tabs

const four_outcomes: List<Text> = [
  "Wiki bo@x.example Bo Ek Ann Lee 2027-03-01 Still open",
  "Wiki cy@x.example Cy Oh Ann Lee 2027-03-01 Disabled",
  "Bank bo@x.example Bo Ek Ann Lee 2027-03-01 Not checked",
  "Mail di@x.example Di Fox Ann Lee 2027-03-01 Gone",
]

test "the record names the earlier review and gives each removal's outcome, whatever is said now" {
  tab = follow(four_removals(), five_accounts)
  answer(tab, "Bo Ek · Wiki", each("Keep", "Remove"), note: "Needed after all")
  expect earlier_removals(tab) == four_outcomes
  expect tab.has_text(css(".follow-up hgroup"), "The Q3 2026 review covered 7 accounts")
  expect tab.texts(css(".follow-up .stats div"))
    == ["Still open 1", "Disabled 1", "Unclear 0", "Not checked 1", "Gone 1"]
}

test "the record says if the earlier review removed nothing, and is silent if there's none" {
  before = start_earlier(five_accounts)
  file = signed_file(before)
  expect not before.is_visible("Earlier removals")
  tab = follow(file, five_accounts)
  tab.click("Record")
  expect tab.is_visible("Earlier removals") and tab.is_visible("That review removed nothing.")
}

fn sheet(tab: BrowserTab) -> List<Text> {
  tab.click("Follow-up spreadsheet")
  csv.rows(last_download(tab), ',').map(row => row.join("|"))
}

fn cards(tab: BrowserTab) -> List<Text> {
  tab.texts(css(".queue-row span")).flat_map(account => {
    pick(tab, account)
    tab.texts(css(".account-card"))
  })
}

test "a saved review needs no earlier file, and its follow-up's spreadsheet ends with the sign-off" {
  own = follow(four_removals(), five_accounts)
  tab = open_elsewhere(saved_file(own))
  tab.click("I'm Ann Lee")
  expect queue(tab) == queue(own) and cards(tab) == cards(own) and cards(tab).size == 5
  expect earlier_removals(tab) == four_outcomes

  rows = [
    "Wiki|bo@x.example|Bo Ek|Ann Lee|2027-03-01|Still open|",
    "Wiki|cy@x.example|Cy Oh|Ann Lee|2027-03-01|Disabled|",
    "Bank|bo@x.example|Bo Ek|Ann Lee|2027-03-01|Not checked|",
    "Mail|di@x.example|Di Fox|Ann Lee|2027-03-01|Gone|",
  ]
  expect sheet(tab)[0]
    .ends_with("Tool|Login|Holder|Removed by|On|Outcome|Successor|Signed off by|Signed off on")
  expect sheet(tab)[1..] == rows.map(row => "{row}||")
  sign(tab)
  expect sheet(tab)[1..] == rows.map(row => "{row}|Ann Lee|2027-03-01")
}

test "the printable record names the earlier review, counts the outcomes and lists the removals" {
  tab = follow(four_removals(), five_accounts)
  tab.click("Record")
  tab.click("Printable record")
  section = last_download(tab).split_text("<h2>").map(text => "{text}")[1]
  expect section.starts_with("Earlier removals (4)</h2><p>The Q3 2026 review covered 7 accounts")
  expect section.contains("Still open: 1 · Disabled: 1 · Unclear: 0 · Not checked: 1 · Gone: 1")
  expect section.split_text("<tr><td>")[1..].map(without_tags) == [
    "Wiki Bo Ek bo@x.example Ann Lee 2027-03-01 Still open",
    "Wiki Cy Oh cy@x.example Ann Lee 2027-03-01 Disabled",
    "Bank Bo Ek bo@x.example Ann Lee 2027-03-01 Not checked",
    "Mail Di Fox di@x.example Ann Lee 2027-03-01 Gone",
  ]
}

fn without_tags(html: Str) -> Text {
  html.split('>').list().map(piece => piece.cut('<').0).join(" ").words().list().join(" ")
}

const bo_runs_it = "Email,Tool,Role / bo@,Wiki,Admin / cy@,Wiki,Member"

fn left_to_cy() -> Text {
  tab = start_earlier(bo_runs_it)
  answer(tab, "Bo Ek · Wiki", "Remove")
  choose(tab, "Cy Oh")
  signed_file(tab)
}

test "if nothing has changed, the administrator needs a successor again" {
  tab = follow(left_to_cy(), bo_runs_it)
  answer(tab, "Bo Ek · Wiki", "Remove")
  expect tab.is_visible("Who takes over Wiki?")
  tab.click("Cancel")
  expect earlier_removals(tab) == [
    "Wiki bo@x.example Bo Ek Ann Lee 2027-03-01 Still open Cy Oh isn't a working administrator of Wiki.",
  ]
  for button in ["Follow-up spreadsheet", "Printable record"] {
    tab.click(button)
    expect last_download(tab)
      .replace("&#39;", "'")
      .contains("Cy Oh isn't a working administrator of Wiki.")
  }
}

test "the record says whether the successor has taken over" {
  set_time_limit(120s)
  not_yet = "Gone Cy Oh isn't a working administrator of Wiki."
  (rows, status, ending) = each(
    ("cy@,WIKI,Admin", "", "Gone Cy Oh is now a working administrator of Wiki."),
    ("cy@,Wiki,Admin,Suspended", "", not_yet),
    ("cy@,Wiki,Admin", "left", not_yet),
    ("cy@,Mail,Admin / di@,Wiki,Admin", "", not_yet),
    (
      "cy@,Mail,Admin",
      "",
      "Not checked It isn't known whether Cy Oh is a working administrator of Wiki.",
    ),
  )
  staff = clerks.replace("cy@,Clerk", "cy@,Clerk,,{status}")
  tab = follow(left_to_cy(), "Email,Tool,Role,Status / {rows}", staff: staff)
  expect earlier_removals(tab) == ["Wiki bo@x.example Bo Ek Ann Lee 2027-03-01 {ending}"]
}
