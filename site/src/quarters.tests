// Steps for the tests in which one review follows up another.
import test_tabs { BrowserTab, css }
import ./company { clerks, end_of_q3, end_of_q4 }
import ./steps { answer, keep_the_rest, paste, signed_file, start }

pub fn start_earlier(accounts: Str, staff: Str = clerks) -> BrowserTab {
  tab = paste(accounts, staff: staff, export_date: end_of_q3, browser: "last quarter")
  start(tab)
  tab
}

pub fn add_earlier(tab: BrowserTab, file: Str) {
  tab.add_file("earlier.json", "application/json", file.bytes)
  tab.type(css("#box-earlier input"), "earlier.json")
}

// Returns the file of an earlier review that removed four of its seven accounts.
pub fn four_removals() -> Text {
  tab = start_earlier(
    "Email,Tool,Role / bo@,Wiki,Member / cy@,Wiki,Member / di@,Wiki,Member / bo@,Mail,Member / cy@,Mail,Member / di@,Mail,Member / bo@,Bank,Member"
  )
  answer(tab, "Bo Ek · Wiki", "Remove", note: "Not needed")
  for account in ["Cy Oh · Wiki", "Di Fox · Mail", "Bo Ek · Bank"] {
    answer(tab, account, "Remove")
  }

  keep_the_rest(tab)
  signed_file(tab)
}

// A quarter later, one of those four is still open, one disabled, one gone and one not checked.
pub const five_accounts = "Email,Tool,Role,Status / BO@X.EXAMPLE,Wiki,Member / cy@,Wiki,Member,Suspended / di@,Wiki,Member / bo@,Mail,Member / cy@,Mail,Member"

// Starts a review of these lists, with the earlier one's file beside them.
pub fn follow(
  file: Str,
  accounts: Str,
  staff: Str = clerks,
  sign_ins: Str = "",
  export_date: Str = end_of_q4,
  browser: Str = "tab",
) -> BrowserTab {
  tab = paste(
    accounts,
    staff: staff,
    sign_ins: sign_ins,
    export_date: export_date,
    browser: browser,
  )
  add_earlier(tab, file)
  start(tab)
  tab
}

pub fn earlier_removals(tab: BrowserTab) -> List<Text> {
  tab.click("Record")
  tab.texts(css(".follow-up tbody tr"))
}
