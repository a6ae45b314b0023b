// Whose account a pasted row is, as the reviewer sees it.
import test_tabs { BrowserTab, css }
import ./company { clerks, clerks_and_leaver, clerks_without_logins }
import ./steps { paste, pick, queue, remarks, start }

with test_tabs

fn with_bos_logins(cell: Str, accounts: Str) -> BrowserTab {
  paste(accounts, staff: clerks.replace("bek; bek2", cell))
}

test "a login with a space can be listed, and its words aren't logins" {
  set_time_limit(120s)
  tab = with_bos_logins(
    each("Bobby Ek", "bek; Bobby Ek", "\"bek, Bobby Ek\""),
    "Name,Login,Email,Tool,Role / ,Bobby Ek,,Chat,Member / Bobby Tran,bobby,bobby@agency.example,Bank,Member / ,,bo@,Wiki,Member",
  )
  start(tab)
  expect tab.texts(css(".strangers b")) == ["Bobby Tran"]
  tab.click("None of these is me")
  expect queue(tab).sorted() == [
    "Bo Ek · Chat Peers lack it",
    "Bo Ek · Wiki Peers lack it",
    "Bobby Tran · Bank Unknown holder",
  ]

  pick(tab, "Bo Ek · Chat")
  tab.click("Pass on")
  expect tab.texts(css(".candidate b")) == ["Cy Oh", "Di Fox"]
  tab.click("Cancel")
  tab.click("Remove all 2")
  expect tab.texts(css(".remove-all tbody tr[aria-rowindex]"))
    == ["Chat Bobby Ek Member", "Wiki bo@x.example Member"]
}

const two_logins = "Login,Tool,Role / bek,Wiki,Member / bek2,Mail,Member"

test "a semicolon separates two logins, as the staff box says" {
  tab = with_bos_logins("bek; bek2", two_logins)
  expect remarks(tab, "accounts") == []
  expect tab.has_text(css("#box-staff"), "Separate logins with semicolons, commas or line breaks.")
  start(tab)
  expect queue(tab) == ["Bo Ek · Wiki Peers lack it", "Bo Ek · Mail Peers lack it"]
}

test "a space doesn't separate two logins" {
  tab = with_bos_logins("bek bek2", two_logins)
  advice = "isn't on the staff list. If that's a colleague, or you, add it there under “Logins”."
  expect remarks(tab, "accounts") == ["Line 2: bek {advice}", "Line 3: bek2 {advice}"]
  start(tab)
  expect tab.texts(css(".strangers b")) == ["bek", "bek2"]
}

fn bos_bank_under(login: Str) -> BrowserTab {
  accounts = "Email,Login,Tool,Role / bo@,{login},Bank,Member"
  paste(accounts, staff: clerks_without_logins)
}

test "a row whose email and login are two colleagues' addresses is refused" {
  tab = bos_bank_under("ann@")
  expect remarks(tab, "accounts") == [
    "Line 2: The email here is Bo Ek's address, but the login is Ann Lee's. Give only the holder's.",
  ]
  expect tab.is_disabled("Start the review")
}

test "an address overrules a colleague's login, with a notice that names both" {
  (login, notice) = each(
    (
      "ann",
      "Line 2: This account is taken to be Bo Ek's, by its address, though “ann” means Ann Lee.",
    ),
    ("bek", ""),
  )
  tab = bos_bank_under(login)
  expect remarks(tab, "accounts").join(" / ") == notice
  start(tab)
  expect queue(tab) == ["Bo Ek · Bank Peers lack it"]
}

test "each row whose address overrules two colleagues gets a notice that names all three" {
  tab = paste(
    "Name,Login,Email,Tool / Cy Oh,ann,bo@,Bank / Cy Oh,ann,bo@,Wiki",
    staff: clerks_and_leaver,
  )
  notice = "This account is taken to be Bo Ek's, by its address, though “ann” means Ann Lee and “Cy Oh” means Cy Oh."
  expect remarks(tab, "accounts") == ["Line 2: {notice}", "Line 3: {notice}"]
  start(tab)
  expect queue(tab) == ["Bo Ek · Bank Peers lack it", "Bo Ek · Wiki Peers lack it"]
}

test "a lead who's listed twice is told how to be one person, and then can't keep either account" {
  tab = paste(
    "Email,Tool,Role / ann@,Bank,Member / ann.admin@,Bank,Member",
    staff: clerks_without_logins,
  )
  staff = tab.value("Staff list")
  tab.type("Staff list", "{staff}\nAnn Lee,ann.admin@x.example,Manager")
  expect remarks(tab, "staff") == [
    "Line 6: Ann Lee is listed 2 times (ann@x.example, ann.admin@x.example), and counts as 2 people. If they're one person, keep one row, and put the other address under “Logins”.",
  ]
  expect not tab.is_disabled("Start the review")

  tab.type("Staff list", staff.replace("Manager", "Manager,ann.admin@x.example"))
  expect remarks(tab, "staff") == []
  start(tab)
  logins = ["ann@x.example", "ann.admin@x.example"]
  expect queue(tab) == logins.map(login => "Ann Lee · Bank {login} No peers")
  for login in logins {
    tab.click(css(".queue-row .login", text: login))
    expect tab.is_disabled("Keep")
  }
}

test "the lead can't judge an account in her name, though a stranger has its email" {
  tab = paste("Name,Email,Tool / ,ann@home.example,Mail / Ann Lee,ann@home.example,Wiki")
  start(tab)
  tab.click("None of these is me")
  tab.click("Keep")
  expect queue(tab) == ["Ann Lee · Wiki No peers"]
  expect tab.is_disabled("Keep") and tab.is_disabled("Remove")
}

test "the lead can't judge her own account by a second row that lacks her name" {
  tab = paste("Name,Email,Tool / Ann Lee,ann@home.example,Wiki / ,ann@home.example,Wiki")
  expect tab.is_disabled("Start the review")
  expect tab.texts(css("#box-accounts .remarks.danger li")) == [
    "Line 3: An earlier row gives this Wiki account to someone else. Give both rows one name, or each its own login.",
  ]
}

test "one administrator's account under two names doesn't stand in for itself" {
  tab = paste("Name,Email,Tool,Role / Bo Ek,ops@,Wiki,Admin / Cy Oh,ops@,Wiki,Admin")
  expect tab.is_disabled("Start the review")
}
