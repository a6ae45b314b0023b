// What a reviewer sees of the columns and rows that she pastes, from the boxes to the record.
import csv
import test_tabs { css }
import ./company { clerks }
import ./steps {
  choose, column_notes, details, last_download, pass_to, paste, queue, remarks, start,
}

with test_tabs

test "a “User role” column says who the administrator is" {
  tab = paste("Email,Tool,User role / bo@,Wiki,Admin / cy@,Wiki,Member")
  expect column_notes(tab, "accounts").is_empty()
  start(tab)
  expect queue(tab) == ["Bo Ek · Wiki Unusual admin", "Cy Oh · Wiki Clerk"]
  tab.click("Remove")
  expect tab.texts(css(".candidate b")) == ["Cy Oh", "Di Fox"]
}

test "an “Employee status” column says who has left" {
  tab = paste(
    "Email,Tool / bo@,Wiki / cy@,Wiki",
    staff: "Name,Email,Job,Employee status,Desk / Ann Lee,ann@,Manager,Active,1 / Bo Ek,bo@,Clerk,Active,2 / Cy Oh,cy@,Clerk,Terminated,3",
  )
  notes = column_notes(tab, "staff")
  start(tab)
  expect queue(tab)[0] == "Cy Oh · Wiki Has left"
  expect notes == ["Not used: “Desk”.", "This list can use: name, email, login, job, status."]
}

test "each box says which columns it doesn't use, and what follows from those that it lacks" {
  tab = paste("Email,Tool,Seat,State / bo@,Wiki,Admin,Active", staff: clerks.replace(",Status", ""))
  expect column_notes(tab, "accounts") == [
    "Not used: “Seat”, “State”.",
    "There's no role or admin column, so no administrator will be recognised.",
    "This list can use: name, email, login, tool, role, admin, status, granted, last sign in.",
  ]
  expect column_notes(tab, "staff") == [
    "There's no status column, so everyone counts as current staff.",
    "This list can use: name, email, login, job, status.",
  ]
  expect column_notes(tab, "sign_ins").is_empty()
  start(tab)
  expect queue(tab).size == 1
}

test "the notes on columns stay in view, whatever else is wrong" {
  (header, rows) = each(
    ("User,Tool,Seat", List.filled_by(250, n => "stranger{n},Wiki").join(" / ")),
    ("User,Tool,Seat", "bo,Wiki,too,many"),
    ("User,Seat", "bo,Admin"),
  )
  tab = paste("{header} / {rows}")
  expect tab.count(css("#box-accounts .remarks li")) > 0
  expect column_notes(tab, "accounts")[0] == "Not used: “Seat”."
}

test "the lead can see that her login is unknown, however many notices come first" {
  tab = paste("User,Tool / {List.filled(202, "bo,Wiki").join(" / ")} / alee,Wiki")
  tab.click("Show 2 more")
  expect tab.has_text(css("#box-accounts .remarks"), "Line 204: alee isn't on the staff list.")
}

test "every remark can be read, of either kind" {
  (count, tool) = (each(200, 201), each("Wiki", ""))
  tab = paste("User,Tool / {List.filled_by(count, n => "stranger{n},{tool}").join(" / ")}")
  if tab.is_visible(css(".remarks button")) { tab.click(css(".remarks button")) }
  expect tab.texts(css(".remarks li")).count(text => text.starts_with("Line")) == count
}

test "two accounts under one login each get a verdict, and are told apart by email" {
  tab = paste(
    "User,Email,Tool,Last login date / Bo Ek,bo@,Wiki,2026-12-30 / Bo Ek,bo@home.example,Wiki,2026-01-01 / Cy Oh,cy@,Wiki,2026-12-30"
  )
  start(tab)
  expect queue(tab) == [
    "Bo Ek · Wiki Bo Ek (bo@home.example) Idle 364 days",
    "Bo Ek · Wiki Bo Ek (bo@x.example) Clerk",
    "Cy Oh · Wiki Clerk",
  ]
  expect details(tab) == "Clerk · Bo Ek (bo@home.example)"
  tab.click("Remove")
  expect details(tab) == "Clerk · Bo Ek (bo@x.example)"
  tab.click("Keep 2 ordinary")
  tab.click("Keep them")

  tab.click("Removals")
  expect tab.texts(css("tbody tr")) == ["Wiki Bo Ek Bo Ek (bo@home.example)"]
  tab.click("Download the list")
  expect csv.rows(last_download(tab), ',')[1][1] == "Bo Ek (bo@home.example)"

  tab.click("Record")
  expect tab.texts(css(".stats div")) == ["Accounts 3", "Remove 1", "Unreviewed 0", "Keep 2"]
  expect tab.texts(css("tbody tr")) == [
    "Bo Ek bo@home.example Wiki Remove Idle 364 days Ann Lee",
    "Bo Ek bo@x.example Wiki Keep Ann Lee Kept in a batch.",
    "Cy Oh Wiki Keep Ann Lee Kept in a batch.",
  ]
  for button in ["Printable record", "Spreadsheet"] {
    tab.click(button)
    expect ["bo@home.example", "bo@x.example"].all(email => last_download(tab).count(email) == 1)
  }
}

test "two outsiders with one name have an account each" {
  tab = paste(
    "User,Email,Tool / Guest,g1@a.example,Wiki / Guest,g2@b.example,Wiki / GUEST,G1@a.example,Wiki"
  )
  expect remarks(tab, "accounts").filter(text => text.contains("twice"))
    == ["Line 4: GUEST is listed twice for Wiki, and counts as one account."]
  start(tab)
  tab.click("None of these is me")
  expect queue(tab) == [
    "Guest · Wiki Guest (g1@a.example) Unknown holder",
    "Guest · Wiki Guest (g2@b.example) Unknown holder",
  ]
  expect details(tab) == "Not on the staff list · Guest (g1@a.example)"
  tab.click("Keep")
  expect details(tab) == "Not on the staff list · Guest (g2@b.example)"
}

test "both kinds of request say which of two accounts under one login they mean" {
  tab = paste("User,Email,Tool,Role / Bo Ek,bo@home.example,Wiki,Admin / Bo Ek,bo@,Wiki")
  start(tab)
  tab.click("Remove")
  choose(tab, "Cy Oh")
  pass_to(tab, "Cy Oh")
  tab.reload()
  tab.click("Handovers")
  expect tab.has_text(
    css(".letter"),
    "Wiki from Bo Ek, whose account (bo@home.example) will be removed",
  )
  expect tab.has_text(css(".letter"), "keep or remove Bo Ek's Wiki account (Bo Ek, bo@x.example).")
}

test "a quote that's left open doesn't hide accounts inside a role" {
  tab = paste("Email,Tool,Role / bo@,Wiki,\"Admin / cy@,Wiki,Member / di@,Wiki,Member\"")
  expect tab.is_disabled("Start the review")
  expect tab.texts(css("#box-accounts .remarks.danger li")) == [
    "Line 2: A quote that opens here takes in the next line, and may hide rows. Close it, or put the cell on one line.",
  ]

  for role in ["Editor, Viewer", "Admin\nEditor"] {
    tab.type("Accounts", "Email,Tool,Role\nbo@x.example,Wiki,\"{role}\"")
    expect not tab.is_disabled("Start the review")
  }
}
