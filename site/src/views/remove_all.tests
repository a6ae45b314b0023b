import csv
import test_tabs { BrowserTab, css, open_tab }
import ../company { clerks_and_leaver }
import ../quarters { earlier_removals, follow }
import ../steps {
  answer, choose, hold, last_download, open_review, pass_to, pick, progress, question, queue,
  review_as, signed_file,
}

with test_tabs

const eds_three =
  "Email,Tool,Role / ed@,Wiki,Member / ed@,Mail,Member / ed@,Bank,Member / bo@,Wiki,Member"

fn open_with_leaver(accounts: Str) -> BrowserTab { open_review(accounts, staff: clerks_and_leaver) }

fn offer(tab: BrowserTab) -> List<Text> { tab.texts(css(".offer button")) }
fn listed(tab: BrowserTab) -> List<Text> { tab.texts(css(".remove-all tbody tr[aria-rowindex]")) }

fn remove_all(tab: BrowserTab, count: Int) {
  tab.click("Remove all {count}")
  tab.click("Remove them")
}

// Returns each row of the removal list's spreadsheet as its tool, login, reviewer, date and notes.
fn removal_rows(tab: BrowserTab) -> List<Text> {
  tab.click("Removals")
  tab.click("Download the list")
  csv.rows(last_download(tab), ',')[1..].map(row => [0, 1, 7, 8, 9].map(at => row[at]).join("|"))
}

fn ed_removed() -> BrowserTab {
  tab = open_with_leaver(eds_three)
  answer(tab, "Ed Ray · Wiki", "Remove all 3", note: "Left in August")
  tab.click("Remove them")
  tab
}

test "a leaver's accounts are listed, and are removed with the card's note once that's confirmed" {
  set_time_limit(120s)
  tab = open_with_leaver(eds_three)
  pick(tab, "Bo Ek · Wiki")
  expect offer(tab) == []
  answer(tab, "Ed Ray · Wiki", "Remove all 3", note: "Left in August")
  expect listed(tab) == ["Wiki", "Mail", "Bank"].map(tool => "{tool} ed@x.example Member")
  tab.click("Cancel")
  expect progress(tab) == "0 kept · 0 to remove · 4 unreviewed"
  expect tab.value("Note") == "Left in August"

  remove_all(tab, 3)
  expect progress(tab) == "0 kept · 3 to remove · 1 unreviewed"
  expect question(tab) == "Does Bo Ek still need Wiki?"
  notes = "Removed in a batch. Reason: “Left in August”"
  expect removal_rows(tab)
    == ["Bank", "Mail", "Wiki"].map(tool => "{tool}|ed@x.example|Ann Lee|2027-03-01|{notes}")
  expect tab.screen().count(notes) == 3

  tab.click("Record")
  expect tab.screen().count(notes) == 3
  for button in ["Printable record", "Spreadsheet"] {
    tab.click(button)
    expect last_download(tab).count(notes) == 3 and not last_download(tab).contains("Kept")
  }
}

test "one Undo takes them all back, with their notes, and they outlast a reload" {
  set_time_limit(120s)
  tab = ed_removed()
  expect tab.texts(css(".last-step")) == ["Listed 3 of Ed Ray's accounts for removal."]
  tab.click("Undo")
  expect progress(tab) == "0 kept · 0 to remove · 4 unreviewed"
  expect question(tab) == "Does Ed Ray still need Wiki?"
  for tool in ["Wiki", "Mail", "Bank"] {
    pick(tab, "Ed Ray · {tool}")
    expect tab.value("Note") == "Left in August"
  }

  remove_all(tab, 3)
  tab.reload()
  expect progress(tab) == "0 kept · 3 to remove · 1 unreviewed"
}

test "an account that has a verdict, or is with another reviewer, is left alone" {
  set_time_limit(120s)
  tab = open_with_leaver(eds_three.replace("bo@,Wiki", "ed@,Chat"))
  answer(tab, "Ed Ray · Mail", "Keep")
  pick(tab, "Ed Ray · Bank")
  pass_to(tab, "Bo Ek")
  pick(tab, "Ed Ray · Wiki")
  remove_all(tab, 2)
  expect progress(tab) == "1 kept · 2 to remove · 1 unreviewed"
  expect removal_rows(tab).map(row => "{row.cut('|').0}") == ["Chat", "Wiki"]
  tab.click("Handovers")
  expect tab.screen().contains("keep or remove Ed Ray's Bank account")

  tab.click("Queue")
  review_as(tab, "Bo Ek")
  expect question(tab) == "Does Ed Ray still need Bank?" and offer(tab) == []
}

const bos_three = "Login,Email,Tool,Role / bek,bo@,Wiki,Member / bek2,bo@,Wiki,Member / ,bo@,Mail,Member / ,cy@,Wiki,Member / ,cy@,Mail,Member / ,di@,Wiki,Member / ,di@,Mail,Member"

test "the list tells two logins apart, and a half-written note stays with its account" {
  set_time_limit(120s)
  (written, kept) =
    each(("Export the mailbox first", "Export the mailbox first"), (" \u{200b} ", "Resigned"))
  tab = open_with_leaver(bos_three)
  expect tab.is_visible("Keep 7 ordinary")
  pick(tab, "Bo Ek · Mail")
  tab.type("Note", written)
  tab.click(css(".queue-row .login", text: "bek"))
  tab.type("Note", "Resigned")
  tab.click("Remove all 3")
  expect listed(tab) == ["Wiki bek Member", "Wiki bek2 Member", "Mail bo@x.example Member"]
  tab.click("Remove them")
  expect tab.is_visible("Keep 4 ordinary")
  expect removal_rows(tab) == [
    "Mail|bo@x.example|Ann Lee|2027-03-01|Removed in a batch. Reason: “{kept}”",
    "Wiki|bek|Ann Lee|2027-03-01|Removed in a batch. Reason: “Resigned”",
    "Wiki|bek2|Ann Lee|2027-03-01|Removed in a batch. Reason: “Resigned”",
  ]
}

fn open_with_strangers(accounts: Str) -> BrowserTab {
  tab = open_with_leaver(accounts)
  tab.click("None of these is me")
  tab
}

test "one stranger's accounts go, with no note, and another's stay" {
  set_time_limit(120s)
  tab = open_with_strangers(
    "Name,Email,Tool,Role / Flo Hart,flo@agency.example,Wiki,Member / Flo Hart,flo@agency.example,Figma,Admin / Gus Ito,gus@agency.example,Wiki,Member / ,cy@,Figma,Admin"
  )
  pick(tab, "Flo Hart · Wiki")
  remove_all(tab, 2)
  expect queue(tab) == ["Gus Ito · Wiki Unknown holder", "Cy Oh · Figma Peers lack it"]
  expect removal_rows(tab) == ["Figma", "Wiki"].map(
    tool => "{tool}|flo@agency.example|Ann Lee|2027-03-01|Removed in a batch."
  )
}

test "two outsiders who go by one name aren't removed together, even after a reload" {
  set_time_limit(120s)
  tab = open_with_strangers(
    "Login,Email,Tool / Guest,g1@a.example,Wiki / Guest,g2@b.example,Mail / Guest,g1@a.example,Bank"
  )
  tab.reload()
  remove_all(tab, 2)
  expect queue(tab) == ["Guest · Mail Unknown holder"]
}

test "next quarter follows them up, and those that weren't done can go again with no note" {
  set_time_limit(120s)
  tab = follow(
    signed_file(ed_removed()),
    "Email,Tool,Role,Status / ed@,Wiki,Member / ed@,Mail,Member,Suspended / bo@,Wiki,Member / bo@,Bank,Member",
    staff: clerks_and_leaver,
    export_date: "2027-02-28",
    browser: "next quarter",
  )
  expect earlier_removals(tab) == [
    "Wiki ed@x.example Ed Ray Ann Lee 2027-03-01 Still open",
    "Mail ed@x.example Ed Ray Ann Lee 2027-03-01 Disabled",
    "Bank ed@x.example Ed Ray Ann Lee 2027-03-01 Gone",
  ]
  tab.click("Queue")
  expect question(tab) == "Does Ed Ray still need Wiki?"
  expect tab.texts(css(".earlier"))
    == ["In the Q4 2026 review, Ann Lee chose to remove it on Mar 1, 2027. “Left in August”"]
  remove_all(tab, 2)
  expect progress(tab) == "0 kept · 2 to remove · 2 unreviewed"
}

fn warnings(tab: BrowserTab) -> List<Text> { tab.texts(css(".remove-all .alert")) }

test "a last administrator stays for a successor to be named, and the rest go" {
  set_time_limit(120s)
  tab = open_with_leaver(eds_three.replace("Bank,Member", "Bank,Admin"))
  answer(tab, "Ed Ray · Bank", "Remove all 3", note: "Left in August")
  expect tab.is_visible("Remove 2 of Ed Ray's accounts?")
  expect listed(tab) == ["Wiki ed@x.example Member", "Mail ed@x.example Member"]
  expect warnings(tab) == [
    "Bank (ed@x.example, Admin) stays in your queue, to be answered on its own card. This is the tool's last administrator, so name a successor.",
  ]
  tab.click("Remove them")
  expect progress(tab) == "0 kept · 2 to remove · 2 unreviewed"
  expect question(tab) == "Does Ed Ray still need Bank?" and tab.value("Note") == "Left in August"
  tab.click("Remove")
  expect tab.is_visible("Who takes over Bank?")
}

fn two_run_the_bank(email: Str, login: Str) -> BrowserTab {
  open_with_leaver(
    "Login,Email,Tool,Role / {login},{email},Bank,Admin / {login}2,{email},Bank,Admin / {login},{email},Mail,Member"
  )
}

test "if only a leaver's two accounts run a tool, both stay" {
  set_time_limit(120s)
  tab = two_run_the_bank("ed@", "eray")
  tab.click("Remove all 3")
  expect tab.is_visible("Remove 1 of Ed Ray's accounts?")
  expect warnings(tab) == ["eray", "eray2"].map(
    login => "Bank ({login}, Admin) stays in your queue, to be answered on its own card. This is the tool's last administrator, so name a successor."
  )
  tab.click("Remove them")
  expect queue(tab) == ["Ed Ray · Bank eray Has left", "Ed Ray · Bank eray2 Has left"]
}

test "if only a colleague's two accounts run a tool, the second stays" {
  set_time_limit(120s)
  tab = two_run_the_bank("bo@", "bek")
  remove_all(tab, 3)
  expect progress(tab) == "0 kept · 2 to remove · 1 unreviewed"
  expect queue(tab) == ["Bo Ek · Bank bek2 Peers lack it"]
}

test "there's nothing to confirm if one account needs a successor and the other is a successor's" {
  set_time_limit(120s)
  tab = open_with_leaver("Email,Tool,Role / ed@,Wiki,Admin / bo@,Wiki,Member / bo@,Bank,Admin")
  answer(tab, "Ed Ray · Wiki", "Remove")
  choose(tab, "Bo Ek")
  answer(tab, "Bo Ek · Wiki", "Remove all 2")
  expect tab.is_visible("None of Bo Ek's accounts can be removed in a batch")
  expect warnings(tab).size == 2 and warnings(tab)[0].ends_with("Withdraw that removal first.")
  expect tab.is_disabled("Remove them")
}

test "the lead can't remove her own accounts, but a colleague who's passed them can" {
  set_time_limit(120s)
  tab = open_with_leaver("Email,Tool,Role / ann@,Wiki,Member / ann@,Mail,Member")
  expect tab.is_disabled("Remove all 2")
  for _ in 0..2 { pass_to(tab, "Bo Ek") }
  review_as(tab, "Bo Ek")
  remove_all(tab, 2)
  expect removal_rows(tab)[0]
    == "Mail|ann@x.example|Bo Ek|2027-03-01|Ann Lee passed this to Bo Ek. Removed in a batch."
}

test "a yes removes only what was listed and is still waiting, whatever another tab has done" {
  set_time_limit(120s)
  tab = open_with_leaver("{eds_three} / ed@,Chat,Member")
  other = open_tab("/")
  answer(other, "Ed Ray · Chat", "Keep")
  answer(tab, "Ed Ray · Wiki", "Remove all 3")
  other.click("Undo")
  answer(other, "Ed Ray · Mail", "Keep")

  tab.click("Remove them")
  expect tab.is_visible("Another tab has just changed the review, so 1 account was left alone.")
  expect progress(tab) == "1 kept · 2 to remove · 2 unreviewed"
  expect queue(tab) == ["Ed Ray · Chat Has left", "Bo Ek · Wiki Peers lack it"]
  tab.click("Undo")
  expect progress(tab) == "1 kept · 0 to remove · 4 unreviewed"
}

test "the page counts the accounts that another tab has answered meanwhile" {
  set_time_limit(120s)
  tab = open_with_leaver(
    "Email,Tool / bo@,Wiki / bo@,Mail / bo@,Bank / cy@,Wiki / cy@,Mail / cy@,Bank"
  )
  answer(tab, "Bo Ek · Wiki", "Remove all 3")
  other = open_tab("/")
  for tool in ["Mail", "Bank"] { answer(other, "Bo Ek · {tool}", "Keep") }

  tab.click("Remove them")
  expect tab.is_visible("Another tab has just changed the review, so 2 accounts were left alone.")
  expect progress(tab) == "2 kept · 1 to remove · 3 unreviewed"
}

test "an account that another tab has just made the last administrator's isn't removed" {
  set_time_limit(120s)
  tab = open_with_leaver("Email,Tool,Role / bo@,Wiki,Member / bo@,Bank,Admin / cy@,Bank,Admin")
  answer(tab, "Bo Ek · Wiki", "Remove all 2")
  answer(open_tab("/"), "Cy Oh · Bank", "Remove")
  tab.click("Remove them")
  expect progress(tab) == "0 kept · 2 to remove · 1 unreviewed"
  expect question(tab) == "Does Bo Ek still need Bank?"
}

test "no key answers the question or the card behind it, and the keys work again afterwards" {
  set_time_limit(120s)
  tab = open_with_leaver(eds_three)
  hold(tab, each("enter", "space"), "Remove all 3")
  for key in ["k", "r"] { tab.press(key) }
  expect progress(tab) == "0 kept · 0 to remove · 4 unreviewed"
  tab.click("Remove them")
  tab.press("u")
  expect progress(tab) == "0 kept · 0 to remove · 4 unreviewed"
}

test "a card that's opened from the record has the button too" {
  set_time_limit(120s)
  tab = open_with_leaver(eds_three)
  for step in ["Record", "Ed Ray, Mail", "Remove all 3", "Cancel"] { tab.click(step) }
  remove_all(tab, 3)
  expect tab.has_text(css(".settled"), "Removed in a batch.")
  for step in ["Withdraw the verdict", "Close", "Queue"] { tab.click(step) }
  expect progress(tab) == "0 kept · 2 to remove · 2 unreviewed"
}

test "the button and its list fit a phone" {
  set_time_limit(120s)
  tab = open_with_leaver(eds_three)
  tab.resize(360, 740)
  button = tab.bounding_box("Remove all 3")
  expect button.x >= 0.0 and button.x + button.width <= 360.0 and button.y + button.height <= 740.0
  tab.click("Remove all 3")
  for part in ["html", ".remove-all", ".going"] { expect not tab.overflows_horizontally(css(part)) }
}
