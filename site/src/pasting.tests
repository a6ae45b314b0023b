// What a reviewer sees of the lists that she pastes, from the boxes to the record.
import csv
import test_tabs { BrowserTab, css, wait }
import ./company { clerks }
import ./steps {
  choose, last_download, pass_to, paste, pick, progress, queue, remarks, sign, start,
}

with test_tabs

fn column_notes(tab: BrowserTab, box: Str) -> List<Text> {
  tab.texts(css("#box-{box} > .column-notes p"))
}

test "a “User role” column says who the administrator is" {
  tab = paste("Email,Tool,User role / bo@,Wiki,Admin / cy@,Wiki,Member")
  expect column_notes(tab, "accounts").is_empty()
  start(tab)
  expect queue(tab) == ["Bo Ek · Wiki Unusual admin", "Cy Oh · Wiki Clerk"]
  tab.click("Remove")
  expect tab.texts(css(".candidate b")) == ["Cy Oh", "Di Fox"]
}

test "an “Employee status” column says who has left" {
  tab = paste(
    "Email,Tool / bo@,Wiki / cy@,Wiki",
    staff: "Name,Email,Job,Employee status,Desk / Ann Lee,ann@,Manager,Active,1 / Bo Ek,bo@,Clerk,Active,2 / Cy Oh,cy@,Clerk,Terminated,3",
  )
  notes = column_notes(tab, "staff")
  start(tab)
  expect queue(tab)[0] == "Cy Oh · Wiki Has left"
  expect notes == ["Not used: “Desk”.", "This list can use: name, email, login, job, status."]
}

test "each box says which columns it doesn't use, and what follows from those that it lacks" {
  tab = paste("Email,Tool,Seat,State / bo@,Wiki,Admin,Active", staff: clerks.replace(",Status", ""))
  expect column_notes(tab, "accounts") == [
    "Not used: “Seat”, “State”.",
    "There's no role or admin column, so no administrator will be recognised.",
    "This list can use: name, email, login, tool, role, admin, status, granted, last sign in.",
  ]
  expect column_notes(tab, "staff") == [
    "There's no status column, so everyone counts as current staff.",
    "This list can use: name, email, login, job, status.",
  ]
  expect column_notes(tab, "sign_ins").is_empty()
  start(tab)
  expect queue(tab).size == 1
}

test "the notes on columns stay in view, whatever else is wrong" {
  (header, rows) = each(
    ("User,Tool,Seat", List.filled_by(250, n => "stranger{n},Wiki").join(" / ")),
    ("User,Tool,Seat", "bo,Wiki,too,many"),
    ("User,Seat", "bo,Admin"),
  )
  tab = paste("{header} / {rows}")
  expect tab.count(css("#box-accounts .remarks li")) > 0
  expect column_notes(tab, "accounts")[0] == "Not used: “Seat”."
}

test "the lead can see that her login is unknown, however many notices come first" {
  tab = paste("User,Tool / {List.filled(202, "bo,Wiki").join(" / ")} / alee,Wiki")
  tab.click("Show 2 more")
  expect tab.has_text(css("#box-accounts .remarks"), "Line 204: alee isn't on the staff list.")
}

test "every remark can be read, of either kind" {
  (count, tool) = (each(200, 201), each("Wiki", ""))
  tab = paste("User,Tool / {List.filled_by(count, n => "stranger{n},{tool}").join(" / ")}")
  if tab.is_visible(css(".remarks button")) { tab.click(css(".remarks button")) }
  expect tab.texts(css(".remarks li")).count(text => text.starts_with("Line")) == count
}

fn details(tab: BrowserTab) -> Text { tab.texts(css(".account-card .details")).join("") }

test "two accounts under one login each get a verdict, and are told apart by email" {
  tab = paste(
    "User,Email,Tool,Last login date / Bo Ek,bo@,Wiki,2026-12-30 / Bo Ek,bo@home.example,Wiki,2026-01-01 / Cy Oh,cy@,Wiki,2026-12-30"
  )
  start(tab)
  expect queue(tab) == [
    "Bo Ek · Wiki Bo Ek (bo@home.example) Idle 364 days",
    "Bo Ek · Wiki Bo Ek (bo@x.example) Clerk",
    "Cy Oh · Wiki Clerk",
  ]
  expect details(tab) == "Clerk · Bo Ek (bo@home.example)"
  tab.click("Remove")
  expect details(tab) == "Clerk · Bo Ek (bo@x.example)"
  tab.click("Keep 2 ordinary")
  tab.click("Keep them")

  tab.click("Removals")
  expect tab.texts(css("tbody tr")) == ["Wiki Bo Ek Bo Ek (bo@home.example)"]
  tab.click("Download the list")
  expect csv.rows(last_download(tab), ',')[1][1] == "Bo Ek (bo@home.example)"

  tab.click("Record")
  expect tab.texts(css(".stats div")) == ["Accounts 3", "Remove 1", "Unreviewed 0", "Keep 2"]
  expect tab.texts(css("tbody tr")) == [
    "Bo Ek bo@home.example Wiki Remove Idle 364 days Ann Lee",
    "Bo Ek bo@x.example Wiki Keep Ann Lee Kept in a batch.",
    "Cy Oh Wiki Keep Ann Lee Kept in a batch.",
  ]
  for button in ["Printable record", "Spreadsheet"] {
    tab.click(button)
    expect ["bo@home.example", "bo@x.example"].all(email => last_download(tab).count(email) == 1)
  }
}

test "two outsiders with one name have an account each" {
  tab = paste(
    "User,Email,Tool / Guest,g1@a.example,Wiki / Guest,g2@b.example,Wiki / GUEST,G1@a.example,Wiki"
  )
  expect remarks(tab, "accounts").filter(text => text.contains("twice"))
    == ["Line 4: GUEST is listed twice for Wiki, and counts as one account."]
  start(tab)
  tab.click("None of these is me")
  expect queue(tab) == [
    "Guest · Wiki Guest (g1@a.example) Unknown holder",
    "Guest · Wiki Guest (g2@b.example) Unknown holder",
  ]
  expect details(tab) == "Not on the staff list · Guest (g1@a.example)"
  tab.click("Keep")
  expect details(tab) == "Not on the staff list · Guest (g2@b.example)"
}

test "both kinds of request say which of two accounts under one login they mean" {
  tab = paste("User,Email,Tool,Role / Bo Ek,bo@home.example,Wiki,Admin / Bo Ek,bo@,Wiki")
  start(tab)
  tab.click("Remove")
  choose(tab, "Cy Oh")
  pass_to(tab, "Cy Oh")
  tab.reload()
  tab.click("Handovers")
  expect tab.has_text(
    css(".letter"),
    "Wiki from Bo Ek, whose account (bo@home.example) will be removed",
  )
  expect tab.has_text(css(".letter"), "keep or remove Bo Ek's Wiki account (Bo Ek, bo@x.example).")
}

test "two logins under one email each get their own sign-ins" {
  tab = paste(
    "Email,Login,Tool / bo@,bo@,Wiki / bo@,bek2,Wiki / cy@,cy,Wiki",
    sign_ins: "Email,Login,Tool,Last sign-in date / bo@,bo@,Wiki,2026-01-01 / bo@,bek2,Wiki,2026-12-30 / cy@,,Wiki,2026-12-30",
  )
  start(tab)
  expect queue(tab)
    == ["Bo Ek · Wiki bo@x.example Idle 364 days", "Bo Ek · Wiki bek2 Clerk", "Cy Oh · Wiki Clerk"]
  expect details(tab) == "Clerk · bo@x.example"
  for login in ["bek2", "cy"] {
    tab.press("right")
    expect details(tab) == "Clerk · {login}"
    expect tab.texts(css(".timeline li"))[0] == "Last sign-in Dec 30, 2026"
  }
}

test "a sign-in under a listed login that has no account is ignored" {
  tab = paste(
    "Login,Tool / bek2,Wiki / cy,Wiki",
    sign_ins: "Login,Tool,Last sign-in / bek2,Wiki,2026-01-01 / bek,Wiki,2026-12-30 / Cy Oh,Wiki,2026-12-30",
  )
  notices = remarks(tab, "sign_ins")
  start(tab)
  expect queue(tab) == ["Bo Ek · Wiki Idle 364 days", "Cy Oh · Wiki Clerk"]
  expect notices == ["Line 3: No one Wiki account matches bek, so this is ignored."]
}

test "removing the only administrator asks for a successor, whatever the roles are called" {
  (bos, cys) = each(
    ("Non-prod admin", "User (non-admin)"),
    ("Non-prod admin", "Member"),
    ("Admin", "User (non-admin)"),
  )
  tab = paste("Email,Tool,Role / bo@,Wiki,{bos} / cy@,Wiki,{cys}")
  start(tab)
  pick(tab, "Bo Ek · Wiki")
  tab.click("Remove")
  expect tab.is_visible("Who takes over Wiki?")
}

test "the lead can't judge an account in her name, though a stranger has its email" {
  tab = paste("Name,Email,Tool / ,ann@home.example,Mail / Ann Lee,ann@home.example,Wiki")
  start(tab)
  tab.click("None of these is me")
  tab.click("Keep")
  expect queue(tab) == ["Ann Lee · Wiki No peers"]
  expect tab.is_disabled("Keep") and tab.is_disabled("Remove")
}

test "the lead can't judge her own account by a second row that lacks her name" {
  tab = paste("Name,Email,Tool / Ann Lee,ann@home.example,Wiki / ,ann@home.example,Wiki")
  expect tab.is_disabled("Start the review")
  expect tab.texts(css("#box-accounts .remarks.danger li")) == [
    "Line 3: An earlier row gives this Wiki account to someone else. Give both rows one name, or each its own login.",
  ]
}

test "one administrator's account under two names doesn't stand in for itself" {
  tab = paste("Name,Email,Tool,Role / Bo Ek,ops@,Wiki,Admin / Cy Oh,ops@,Wiki,Admin")
  expect tab.is_disabled("Start the review")
}

test "the removal list says which of two namesakes is the successor" {
  tab = paste("Email,Tool,Role / bo@,Wiki,Admin", staff: "{clerks} / Cy Oh,cy2@,Cook")
  start(tab)
  tab.click("Remove")
  choose(tab, "Cy Oh (cy2@x.example)")
  tab.click("Removals")
  expect tab.texts(css("tbody tr"))
    == ["Wiki Bo Ek bo@x.example Admin First make Cy Oh (cy2@x.example) an administrator."]
  tab.click("Handovers")
  expect tab.texts(css(".request small")) == ["cy2@x.example"]
}

test "an account that lacks the sign-in date which others have is left out of a batch" {
  tab = paste("Login,Tool,Last seen / bek,Wiki / cy,Wiki,2026-12-30")
  start(tab)
  tab.click("Keep 1 ordinary")
  tab.click("Keep them")
  expect queue(tab) == ["Bo Ek · Wiki No sign-in date"]
}

test "a quote that's left open doesn't hide accounts inside a role" {
  tab = paste("Email,Tool,Role / bo@,Wiki,\"Admin / cy@,Wiki,Member / di@,Wiki,Member\"")
  expect tab.is_disabled("Start the review")
  expect tab.texts(css("#box-accounts .remarks.danger li")) == [
    "Line 2: A quote that opens here takes in the next line, and may hide rows. Close it, or put the cell on one line.",
  ]

  for role in ["Editor, Viewer", "Admin\nEditor"] {
    tab.type("Accounts", "Email,Tool,Role\nbo@x.example,Wiki,\"{role}\"")
    expect not tab.is_disabled("Start the review")
  }
}

test "a sign-in at a work address doesn't make the account at a home address look used" {
  tab = paste(
    "Name,Email,Tool,Last sign-in / Bo Ek,bo@home.example,Wiki,2026-01-01",
    sign_ins: "Email,Tool,Date / bo@,Wiki,2026-12-30",
  )
  expect remarks(tab, "sign_ins")
    == ["Line 2: No one Wiki account matches bo@x.example, so this is ignored."]
  start(tab)
  expect queue(tab) == ["Bo Ek · Wiki Peers lack it · Idle 364 days"]
}

test "a sign-in with an email counts for an account that gives only a name" {
  tab = paste(
    "Name,Email,Tool,Last sign-in / Bo Ek,,Wiki,2026-01-01",
    sign_ins: "Email,Tool,Date / bo@,Wiki,2026-12-30",
  )
  expect tab.count(css("#box-sign_ins .remarks li")) == 0
  start(tab)
  expect queue(tab) == ["Bo Ek · Wiki Peers lack it"]
}

// Returns the rows of the record's spreadsheet, and then those of the removal list.
fn both_spreadsheets(tab: BrowserTab) -> List<Text> {
  var rows = List<Text>()
  for (screen, button) in [("Record", "Spreadsheet"), ("Removals", "Download the list")] {
    tab.click(screen)
    tab.click(button)
    rows += csv.rows(last_download(tab), ',').map(row => row.join("|"))
  }

  rows
}

test "both spreadsheets say who signed off and when, and are blank there until then" {
  tab = paste("Login,Tool / bo,Wiki / cy,Wiki")
  start(tab)
  tab.click("Remove")
  headings = "Tool|Login|Person|Job|Role|What stood out|Verdict|Judged by|On|Notes|Signed off by|Signed off on"
  bos = "Wiki|bo|Bo Ek|Clerk|||Remove|Ann Lee|2027-03-01|"
  cys = "Wiki|cy|Cy Oh|Clerk|||Unreviewed|||"
  expect both_spreadsheets(tab) == [headings, "{bos}||", "{cys}||", headings, "{bos}||"]

  wait(24h)
  sign(tab)
  wait(24h)
  signed = "Ann Lee|2027-03-02"
  expect both_spreadsheets(tab)
    == [headings, "{bos}|{signed}", "{cys}|{signed}", headings, "{bos}|{signed}"]
}

const one_suspended = "Email,Tool,Role,Status / bo@,Wiki,Admin,Active / cy@,Wiki,Admin,Suspended / di@,Wiki,Member,Active"

test "a suspended administrator doesn't count as one who's staying" {
  tab = paste(one_suspended)
  notes = column_notes(tab, "accounts")
  start(tab)
  expect queue(tab) == ["Bo Ek · Wiki Clerk", "Cy Oh · Wiki Clerk", "Di Fox · Wiki Clerk"]
  pick(tab, "Cy Oh · Wiki")
  badges = tab.texts(css(".account-card header .badge"))
  tab.click("Keep")

  pick(tab, "Bo Ek · Wiki")
  tab.click("Remove")
  expect tab.is_visible("Who takes over Wiki?")
  expect tab.texts(css(".candidate .badge")) == ["Has it", "Has it"]
  expect notes.is_empty() and badges == ["Administrator", "Suspended"]
}

fn remaining(tab: BrowserTab, account: Str) -> Text {
  pick(tab, account)
  tab.texts(css(".remaining")).join("").replace("If this is removed, Wiki is still run by ", "")
}

test "a suspended administrator needs no successor, and the card says first who remains" {
  tab = paste(one_suspended)
  start(tab)
  expect remaining(tab, "Cy Oh · Wiki") == "Bo Ek (bo@x.example, Admin)."
  tab.click("Remove")
  expect progress(tab) == "0 kept · 1 to remove · 2 unreviewed"
}

test "only an administrator who hasn't been removed is shown as remaining" {
  tab = paste("Email,Tool,Role / bo@,Wiki,ORG_ADMIN / cy@,Wiki,NON_ADMIN / di@,Wiki,NON_PROD_ADMIN")
  start(tab)
  expect remaining(tab, "Cy Oh · Wiki") == ""
  expect remaining(tab, "Bo Ek · Wiki") == "Di Fox (di@x.example, NON_PROD_ADMIN)."
  tab.click("Remove")
  expect remaining(tab, "Di Fox · Wiki") == ""
  tab.click("Remove")
  expect tab.is_visible("Who takes over Wiki?")
}

test "five remaining administrators are named, and the rest are counted" {
  people = List.filled_by(7, n => "P{n}")
  tab = paste(
    "Login,Tool,Admin / bot,Wiki,yes / bo,Mail,yes / {people.map(it => "{it.lower_ascii()},Wiki,yes").join(" / ")}",
    staff: "{clerks} / {people.join(" / ")}",
  )
  start(tab)
  tab.click("None of these is me")
  five = "P1 (p1), P2 (p2), P3 (p3), P4 (p4), P5 (p5)"
  expect remaining(tab, "P0 · Wiki") == "{five} and 1 more."
  tab.click("Remove")
  expect remaining(tab, "P6 · Wiki") == "{five}."
}
