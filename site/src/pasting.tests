// What a reviewer sees of the lists that she pastes, from the boxes to the record.
import test_tabs { BrowserTab, css, open_tab }
import ./steps { pick }

with test_tabs

const three_staff = "Name,Email,Job,Logins / Ann Lee,ann@x.example,Manager / Bo Ek,bo@x.example,Clerk,bek bek-admin / Cy Oh,cy@x.example,Clerk"

// Rows are separated by " / ".
fn paste(accounts: Str, staff: Str = three_staff, sign_ins: Str = "") -> BrowserTab {
  tab = open_tab("/")
  tab.type("Lists exported on", "2026-12-31")
  tab.type("Staff list", staff.replace(" / ", "\n"))
  tab.type("Accounts", accounts.replace(" / ", "\n"))
  tab.type("Last sign-ins", sign_ins.replace(" / ", "\n"))
  tab.type("You are", "Ann Lee")
  tab
}

fn start(tab: BrowserTab) { tab.click("Start the review") }
fn queue(tab: BrowserTab) -> List<Text> { tab.texts(css(".queue-row")) }

fn column_notes(tab: BrowserTab, box: Str) -> List<Text> {
  tab.texts(css("#box-{box} > .column-notes p"))
}

test "a “User role” column says who the administrator is" {
  tab = paste("Email,Tool,User role / bo@x.example,Wiki,Admin / cy@x.example,Wiki,Member")
  expect column_notes(tab, "accounts").is_empty()
  start(tab)
  expect queue(tab) == ["Bo Ek · Wiki Unusual admin", "Cy Oh · Wiki Clerk"]
  tab.click("Remove")
  expect tab.texts(css(".candidate b")) == ["Cy Oh"]
}

test "an “Employee status” column says who has left" {
  tab = paste(
    "Email,Tool / bo@x.example,Wiki / cy@x.example,Wiki",
    staff: "Name,Email,Job,Employee status,Desk / Ann Lee,ann@x.example,Manager,Active,1 / Bo Ek,bo@x.example,Clerk,Active,2 / Cy Oh,cy@x.example,Clerk,Terminated,3",
  )
  notes = column_notes(tab, "staff")
  start(tab)
  expect queue(tab)[0] == "Cy Oh · Wiki Has left"
  expect notes == ["Not used: “Desk”.", "This list can use: name, email, login, job, status."]
}

test "each box says which columns it doesn't use, and what follows from those that it lacks" {
  tab = paste("Email,Tool,Seat,Status / bo@x.example,Wiki,Admin,Active")
  expect column_notes(tab, "accounts") == [
    "Not used: “Seat”, “Status”.",
    "There's no role or admin column, so no administrator will be recognised.",
    "This list can use: name, email, login, tool, role, admin, granted, last sign in.",
  ]
  expect column_notes(tab, "staff") == [
    "There's no status column, so everyone counts as current staff.",
    "This list can use: name, email, login, job, status.",
  ]
  expect column_notes(tab, "sign_ins").is_empty()
  start(tab)
  expect queue(tab).size == 1
}
