// Steps that the tests of two reviews share.
import test_tabs { BrowserTab, css, open_tab }
import ./steps { last_download, pick, sign, start }

pub const clerks = "Name,Email,Job,Logins,Status / Ann Lee,ann@x.example,Manager / Bo Ek,bo@x.example,Clerk,bek; bek2 / Cy Oh,cy@x.example,Clerk / Di Fox,di@x.example,Clerk"
pub const clerks_without_logins = clerks.replace(",bek; bek2", "")

// Each review is in a browser of its own. In the lists, "bo@," is short for "bo@x.example,".
pub fn lists_of(
  exported: Str,
  accounts: Str,
  staff: Str = clerks,
  sign_ins: Str = "",
) -> BrowserTab {
  tab = open_tab("/", browser: exported)
  tab.type("Lists exported on", exported)
  for (box, rows) in [("Staff list", staff), ("Accounts", accounts), ("Last sign-ins", sign_ins)] {
    tab.paste(box, rows.replace(" / ", "\n").replace("@,", "@x.example,"))
  }

  tab.type("You are", "Ann Lee")
  tab
}

pub fn start_earlier(accounts: Str, staff: Str = clerks) -> BrowserTab {
  tab = lists_of("2026-09-30", accounts, staff: staff)
  start(tab)
  tab
}

pub fn answer(tab: BrowserTab, account: Str, button: Str, note: Str = "") {
  pick(tab, account)
  tab.type("Note", note)
  tab.click(button)
}

pub fn keep_the_rest(tab: BrowserTab) {
  for _ in 0..tab.count(css(".queue-row")) { tab.press("k") }
}

pub fn signed_file(tab: BrowserTab) -> Text {
  sign(tab)
  tab.click("Save for next quarter")
  last_download(tab)
}

pub fn saved_file(tab: BrowserTab) -> Text {
  tab.click(css("#review-menu"))
  tab.click("Save as a file")
  last_download(tab)
}

pub fn add_earlier(tab: BrowserTab, file: Str) {
  tab.add_file("earlier.json", "application/json", file.bytes)
  tab.type(css("#box-earlier input"), "earlier.json")
}

// The earlier review of the ticket's first case, and the accounts that follow it.
pub fn four_removals() -> Text {
  tab = start_earlier(
    "Email,Tool,Role / bo@,Wiki,Member / cy@,Wiki,Member / di@,Wiki,Member / bo@,Mail,Member / cy@,Mail,Member / di@,Mail,Member / bo@,Bank,Member"
  )
  answer(tab, "Bo Ek · Wiki", "Remove", note: "Not needed")
  for account in ["Cy Oh · Wiki", "Di Fox · Mail", "Bo Ek · Bank"] {
    answer(tab, account, "Remove")
  }

  keep_the_rest(tab)
  signed_file(tab)
}

pub const five_accounts = "Email,Tool,Role,Status / BO@X.EXAMPLE,Wiki,Member / cy@,Wiki,Member,Suspended / di@,Wiki,Member / bo@,Mail,Member / cy@,Mail,Member"

pub fn follow(
  file: Str,
  accounts: Str,
  staff: Str = clerks,
  sign_ins: Str = "",
  exported: Str = "2026-12-31",
) -> BrowserTab {
  tab = lists_of(exported, accounts, staff: staff, sign_ins: sign_ins)
  add_earlier(tab, file)
  start(tab)
  tab
}

pub fn earlier_removals(tab: BrowserTab) -> List<Text> {
  tab.click("Record")
  tab.texts(css(".follow-up tbody tr"))
}
