// Which account a pasted sign-in counts for, as the reviewer sees it.
import test_tabs { BrowserTab, css }
import ./company { clerks_and_leaver, end_of_q3 }
import ./steps { details, paste, queue, remarks, start }

with test_tabs

fn with_sign_ins(accounts: Str, sign_ins: Str) -> BrowserTab {
  paste(accounts, staff: clerks_and_leaver, sign_ins: sign_ins, export_date: end_of_q3)
}

test "a sign-in counts for the one account that has its login, though the staff list lacks that" {
  tab = with_sign_ins(
    "Email,Login,Tool,Role / bo@,boek77,GitHub,Member / cy@,cyoh,GitHub,Member / di@,dfox,GitHub,Member",
    "Login,Tool,Date / boek77,GitHub,2025-01-05 / cyoh,GitHub,2026-09-28 / dfox,GitHub,never",
  )
  expect remarks(tab, "sign_ins") == []
  start(tab)
  expect queue(tab).sorted()
    == ["Bo Ek · GitHub Idle 633 days", "Cy Oh · GitHub Clerk", "Di Fox · GitHub Never used"]
  expect tab.is_visible("Keep 1 ordinary")
}

fn signed_in_as_bek(email: Str) -> BrowserTab {
  with_sign_ins(
    "Name,Login,Email,Tool,Role,Last sign-in / Bo Ek,bek,bo@,Wiki,Member,2025-01-05 / Bo Ek,bobby,bo@home.example,Wiki,Member,2025-01-05 / Cy Oh,coh,cy@,Wiki,Member,2026-09-29",
    "Name,Login,Email,Tool,Date / Bo Ek,bek,{email},Wiki,2026-09-29",
  )
}

fn idle(tab: BrowserTab) -> List<Text> {
  start(tab)
  queue(tab).filter(row => row.contains("Idle"))
}

test "a sign-in with one account's login and another's email counts for neither" {
  tab = signed_in_as_bek("bo@home.example")
  expect remarks(tab, "sign_ins") == [
    "Line 2: One Wiki account has the login bek, but this row's email or name doesn't fit it, so this is ignored.",
  ]
  expect idle(tab) == ["Bo Ek · Wiki bek Idle 633 days", "Bo Ek · Wiki bobby Idle 633 days"]
}

test "a sign-in with one account's login and email counts for that one alone" {
  tab = signed_in_as_bek("bo@")
  expect remarks(tab, "sign_ins") == []
  expect idle(tab) == ["Bo Ek · Wiki bobby Idle 633 days"]
}

test "a sign-in whose login is one account's email doesn't count for the holder's other account" {
  tab = with_sign_ins(
    "Name,Login,Email,Tool,Last sign-in / Bo Ek,bek,bo@,Wiki,2025-01-05 / Bo Ek,,,Wiki,2025-01-05 / Cy Oh,,,Wiki,2026-09-29",
    "Name,User,Tool,Date / Bo Ek,bo@,Wiki,2026-09-29",
  )
  expect idle(tab) == ["Bo Ek · Wiki Bo Ek Idle 633 days"]
}

test "a sign-in with one person's login and another's email counts for neither" {
  tab = with_sign_ins(
    "Name,Login,Email,Tool,Last sign-in / Cy Oh,root,cy@,Wiki,2025-01-05 / Bo Ek,bek,,Wiki,2025-01-05",
    "Login,Email,Tool,Date / root,bo@,Wiki,2026-09-29",
  )
  expect remarks(tab, "sign_ins").size == 1
  expect idle(tab) == ["Cy Oh · Wiki Idle 633 days", "Bo Ek · Wiki Idle 633 days"]
}

test "two logins under one email each get their own sign-ins" {
  tab = paste(
    "Email,Login,Tool / bo@,bo@,Wiki / bo@,bek2,Wiki / cy@,cy,Wiki",
    sign_ins: "Email,Login,Tool,Last sign-in date / bo@,bo@,Wiki,2026-01-01 / bo@,bek2,Wiki,2026-12-30 / cy@,,Wiki,2026-12-30",
  )
  start(tab)
  expect queue(tab)
    == ["Bo Ek · Wiki bo@x.example Idle 364 days", "Bo Ek · Wiki bek2 Clerk", "Cy Oh · Wiki Clerk"]
  expect details(tab) == "Clerk · bo@x.example"
  for login in ["bek2", "cy"] {
    tab.press("right")
    expect details(tab) == "Clerk · {login}"
    expect tab.texts(css(".timeline li"))[0] == "Last sign-in Dec 30, 2026"
  }
}

test "a sign-in under a listed login that has no account is ignored" {
  tab = paste(
    "Login,Tool / bek2,Wiki / cy,Wiki",
    sign_ins: "Login,Tool,Last sign-in / bek2,Wiki,2026-01-01 / bek,Wiki,2026-12-30 / Cy Oh,Wiki,2026-12-30",
  )
  notices = remarks(tab, "sign_ins")
  start(tab)
  expect queue(tab) == ["Bo Ek · Wiki Idle 364 days", "Cy Oh · Wiki Clerk"]
  expect notices == ["Line 3: No one Wiki account matches bek, so this is ignored."]
}

test "an account that lacks the sign-in date which others have is left out of a batch" {
  tab = paste("Login,Tool,Last seen / bek,Wiki / cy,Wiki,2026-12-30")
  start(tab)
  tab.click("Keep 1 ordinary")
  tab.click("Keep them")
  expect queue(tab) == ["Bo Ek · Wiki No sign-in date"]
}

test "a sign-in at a work address doesn't make the account at a home address look used" {
  tab = paste(
    "Name,Email,Tool,Last sign-in / Bo Ek,bo@home.example,Wiki,2026-01-01",
    sign_ins: "Email,Tool,Date / bo@,Wiki,2026-12-30",
  )
  expect remarks(tab, "sign_ins")
    == ["Line 2: No one Wiki account matches bo@x.example, so this is ignored."]
  start(tab)
  expect queue(tab) == ["Bo Ek · Wiki Peers lack it · Idle 364 days"]
}

test "a sign-in with an email counts for an account that gives only a name" {
  tab = paste(
    "Name,Email,Tool,Last sign-in / Bo Ek,,Wiki,2026-01-01",
    sign_ins: "Email,Tool,Date / bo@,Wiki,2026-12-30",
  )
  expect tab.count(css("#box-sign_ins .remarks li")) == 0
  start(tab)
  expect queue(tab) == ["Bo Ek · Wiki Peers lack it"]
}

test "a sign-in under a login that several share needs the name of one who has it" {
  tab = with_sign_ins(
    "Name,Login,Email,Tool,Last sign-in / Pat Roe,guest,,Wiki,2025-01-05 / Kim Ito,guest,,Wiki,2025-01-05 / Bo Ek,guest,,Wiki,2025-01-05",
    "Name,Login,Tool,Date / ,guest,Wiki,2026-09-29 / Bo Ek,guest,Wiki,2026-09-29 / Pat Roe,,Wiki,2026-06-01 / Cy Oh,guest,Wiki,2026-09-29",
  )
  expect remarks(tab, "sign_ins")
    == [2, 5].map(line => "Line {line}: No one Wiki account matches guest, so this is ignored.")
  start(tab)
  tab.click("None of these is me")
  expect queue(tab) == [
    "Pat Roe · Wiki Unknown holder · Idle 121 days",
    "Kim Ito · Wiki Unknown holder · Idle 633 days",
    "Bo Ek · Wiki Peers lack it",
  ]
}
