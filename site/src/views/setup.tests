import test_tabs { css, open_tab }
import ../steps { progress }

with test_tabs

const staff = "Name\tJob\nAnn\tClerk\nBo\tClerk"
const status = css(".start [role=status]")

test "the form says what's missing, and keeps what's pasted through a reload" {
  tab = open_tab("/")
  expect tab.texts(status) == ["Paste a staff list to begin."]
  tab.type("Staff list", staff)
  expect tab.texts(status) == ["Paste the accounts to review."]
  tab.type("Accounts", "Name,Tool\nAnn,Wiki\nBo,Wiki\nBo,Mail")
  expect tab.is_disabled("Start the review")
  tab.type("You are", "Ann")

  tab.reload()
  expect tab.texts(css(".paste-box .badge")) == ["2 rows", "3 rows"]
  expect tab.texts(status) == ["3 accounts are ready to review."]
  tab.click("Start the review")
  expect not tab.is_visible("Start the review")
}

test "a row that can't be read stops the review until it's mended" {
  tab = open_tab("/")
  tab.type("Staff list", staff)
  tab.type("You are", "Ann")
  tab.type("Accounts", "Name,Tool,Granted\nAnn,Wiki\nBo,Wiki,3/4/2020")
  expect tab.is_visible(
    "Line 3: “3/4/2020” could be either of two days. Choose the order of dates below."
  )
  expect tab.is_disabled("Start the review")

  tab.type("Order of dates", "Day first (31/12/2026)")
  expect tab.texts(status) == ["2 accounts are ready to review."]
}

test "editing the staff list never changes who you are" {
  tab = open_tab("/")
  tab.type("Staff list", staff)
  tab.type("You are", "Ann")
  tab.type("Staff list", "Name,Job\nBo,Clerk\nAnn,Clerk")
  expect tab.value("You are") == "Ann"
  tab.type("Staff list", "Name,Job\nBo,Clerk\nCy,Clerk")
  expect tab.value("You are") == ""
}

test "a list can be dropped as a file, unless it isn't text" {
  tab = open_tab("/")
  tab.add_file("staff.csv", "text/csv", staff.bytes)
  tab.add_file("staff.xlsx", "application/zip", [0xff, 0xfe, 0x80])
  tab.drop_files(css("#box-staff"), ["staff.csv"])
  tab.drop_files(css("#box-staff"), ["staff.xlsx"])
  expect tab.is_visible("staff.xlsx isn't UTF-8 text. Copy its cells and paste them instead.")
  expect tab.value("Staff list") == staff
}

test "a second tool's file doesn't push the first out of the review unnoticed" {
  tab = open_tab("/")
  tab.add_file("wiki.csv", "text/csv", "Name,Tool\nAnn,Wiki".bytes)
  tab.add_file("mail.csv", "text/csv", "Name,Tool\nAnn,Mail".bytes)
  tab.drop_files(css("#box-accounts"), ["wiki.csv"])
  tab.drop_files(css("#box-accounts"), ["mail.csv"])
  expect tab.value("Accounts") == "Name,Tool\nAnn,Wiki"
  tab.click("Replace it")
  expect tab.value("Accounts") == "Name,Tool\nAnn,Mail"
}

test "a box holds all that it's been given, or else the page says why not" {
  (typed, count) = (each("", "typed"), each(1..=3))
  tab = open_tab("/")
  tab.type("Accounts", typed)
  names = List.filled_by(count, n => "file{n}")
  for name in names { tab.add_file(name, "text/csv", name.bytes) }
  tab.drop_files(css("#box-accounts"), names)

  expect tab.value("Accounts") == if typed == "" and count == 1 { "file0" } else { typed }
  expect tab.is_visible("Replace it") == (typed != "" and count == 1)
  expect tab.is_visible("A box takes one file. Put their rows together, under one row of headings.")
    == (count > 1)
}

test "the sample doesn't replace a paste without asking" {
  tab = open_tab("/")
  tab.type("Staff list", staff)
  tab.click("Try it on a sample company")
  tab.click("Cancel")
  expect tab.value("Staff list") == staff

  tab.click("Clear the lists")
  tab.click("Discard")
  expect tab.value("Staff list") == ""
}

test "the sample doesn't replace a review that another tab started while it was asking" {
  tab = open_tab("/")
  tab.paste("Staff list", staff)
  tab.paste("Accounts", "Name,Tool\nBo,Wiki\nBo,Mail")
  tab.type("You are", "Ann")
  tab.click("Try it on a sample company")
  other = open_tab("/")
  other.click("Start the review")
  other.click("Keep")

  tab.click("Discard")
  expect progress(other) == "1 kept · 0 to remove · 1 unreviewed"
}
