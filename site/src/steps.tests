// Steps that the page tests share.
import test_tabs { BrowserTab, css, open_tab }

pub fn open_sample() -> BrowserTab {
  tab = open_tab("/")
  tab.click("Try it on a sample company")
  tab
}

pub const three_staff = "Name,Email,Job,Logins / Ann Lee,ann@x.example,Manager / Bo Ek,bo@x.example,Clerk,bek; bek-admin / Cy Oh,cy@x.example,Clerk"
pub const four_staff = "{three_staff} / Di Fox,di@x.example,Clerk"

// Rows are separated by " / ".
pub fn paste(
  accounts: Str,
  staff: Str = three_staff,
  changes: Str = "",
  sign_ins: Str = "",
) -> BrowserTab {
  tab = open_tab("/")
  tab.type("Lists exported on", "2026-12-31")
  tab.paste("Staff list", staff.replace(" / ", "\n"))
  tab.paste("Job changes", changes.replace(" / ", "\n"))
  tab.paste("Accounts", accounts.replace(" / ", "\n"))
  tab.paste("Last sign-ins", sign_ins.replace(" / ", "\n"))
  tab.type("You are", "Ann Lee")
  tab
}

// Returns the problems and the notices under one list's box.
pub fn remarks(tab: BrowserTab, box: Str) -> List<Text> { tab.texts(css("#box-{box} .remarks li")) }

pub fn start(tab: BrowserTab) { tab.click("Start the review") }
pub fn queue(tab: BrowserTab) -> List<Text> { tab.texts(css(".queue-row")) }

// Opens an account that's in the queue, given as "Priya Nair · Gusto".
pub fn pick(tab: BrowserTab, account: Str) { tab.click(css(".queue-row span", text: account)) }

pub fn question(tab: BrowserTab) -> Text { tab.texts(css(".account-card h1")).join("") }

pub fn progress(tab: BrowserTab) -> Text { tab.texts(css(".progress small")).join("") }

pub fn choose(tab: BrowserTab, colleague: Str) { tab.click(css(".candidate b", text: colleague)) }

pub fn pass_to(tab: BrowserTab, colleague: Str) {
  tab.click("Pass on")
  choose(tab, colleague)
}

pub fn review_as(tab: BrowserTab, name: Str) {
  tab.click(css("#review-menu"))
  tab.click(css("[role=menuitemradio] span", text: "Review as {name}"))
}

pub fn hold(tab: BrowserTab, key: Str, button: Str) {
  tab.focus(button)
  tab.key_down(key)
  for _ in 0..3 { tab.key_repeat(key) }
  tab.key_up(key)
}

// Removes two accounts, passes on two and keeps one.
pub fn open_busy_sample() -> BrowserTab {
  tab = open_sample()
  tab.type("Note", "Moved to sales")
  tab.click("Remove")
  choose(tab, "Ruth Abara")
  tab.type("Note", "Still coding?")
  pass_to(tab, "Tomás Rivera")
  tab.click("Remove")
  tab.click("Keep")
  pick(tab, "Maya Okafor · Stripe")
  pass_to(tab, "Ruth Abara")
  tab
}

pub fn last_download(tab: BrowserTab) -> Text {
  file = tab.downloads().last() else panic("nothing was downloaded")
  file.text()
}

pub fn sign(tab: BrowserTab) {
  tab.click("Record")
  tab.click("Sign off")
  tab.click("Sign it")
}

pub fn close(tab: BrowserTab) {
  for step in [css("#review-menu"), "Close, and start another", "Close it"] { tab.click(step) }
}

pub fn open_elsewhere(text: Str) -> BrowserTab {
  tab = open_tab("/", browser: "elsewhere")
  tab.add_file("review.json", "application/json", text.bytes)
  tab.type(css(".hero input[accept='.json']"), "review.json")
  tab
}
