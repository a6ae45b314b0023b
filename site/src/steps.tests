// Steps that the page tests share. Their lists are in the shorthand of company.tests.
import test_tabs { BrowserTab, css, open_tab }
import ./company { clerks, end_of_q4, spell_out }

pub fn open_sample() -> BrowserTab {
  tab = open_tab("/")
  tab.click("Try it on a sample company")
  tab
}

pub fn put(tab: BrowserTab, box: Str, rows: Str) { tab.paste(box, spell_out(rows)) }

// Fills in the first screen, as Ann. A browser holds one review, so name another for a second.
pub fn paste(
  accounts: Str,
  staff: Str = clerks,
  changes: Str = "",
  sign_ins: Str = "",
  export_date: Str = end_of_q4,
  browser: Str = "tab",
) -> BrowserTab {
  tab = open_tab("/", browser: browser)
  tab.type("Lists exported on", export_date)
  put(tab, "Staff list", staff)
  put(tab, "Job changes", changes)
  put(tab, "Accounts", accounts)
  put(tab, "Last sign-ins", sign_ins)
  tab.type("You are", "Ann Lee")
  tab
}

// Returns the problems and the notices under one list's box.
pub fn remarks(tab: BrowserTab, box: Str) -> List<Text> { tab.texts(css("#box-{box} .remarks li")) }

pub fn column_notes(tab: BrowserTab, box: Str) -> List<Text> {
  tab.texts(css("#box-{box} > .column-notes p"))
}

pub fn start(tab: BrowserTab) { tab.click("Start the review") }

pub fn open_review(accounts: Str, staff: Str = clerks) -> BrowserTab {
  tab = paste(accounts, staff: staff)
  start(tab)
  tab
}

pub fn queue(tab: BrowserTab) -> List<Text> { tab.texts(css(".queue-row")) }

// Opens an account that's in the queue, given as "Priya Nair · Gusto".
pub fn pick(tab: BrowserTab, account: Str) { tab.click(css(".queue-row span", text: account)) }

pub fn question(tab: BrowserTab) -> Text { tab.texts(css(".account-card h1")).join("") }

pub fn details(tab: BrowserTab) -> Text { tab.texts(css(".account-card .details")).join("") }

pub fn progress(tab: BrowserTab) -> Text { tab.texts(css(".progress small")).join("") }

pub fn answer(tab: BrowserTab, account: Str, button: Str, note: Str = "") {
  pick(tab, account)
  tab.type("Note", note)
  tab.click(button)
}

pub fn keep_the_rest(tab: BrowserTab) {
  for _ in 0..tab.count(css(".queue-row")) { tab.press("k") }
}

pub fn choose(tab: BrowserTab, colleague: Str) { tab.click(css(".candidate b", text: colleague)) }

pub fn pass_to(tab: BrowserTab, colleague: Str) {
  tab.click("Pass on")
  choose(tab, colleague)
}

pub fn review_as(tab: BrowserTab, name: Str) {
  tab.click(css("#review-menu"))
  tab.click(css("[role=menuitemradio] span", text: "Review as {name}"))
}

pub fn hold(tab: BrowserTab, key: Str, button: Str) {
  tab.focus(button)
  tab.key_down(key)
  for _ in 0..3 { tab.key_repeat(key) }
  tab.key_up(key)
}

// Removes two accounts, passes on two and keeps one.
pub fn open_busy_sample() -> BrowserTab {
  tab = open_sample()
  tab.type("Note", "Moved to sales")
  tab.click("Remove")
  choose(tab, "Ruth Abara")
  tab.type("Note", "Still coding?")
  pass_to(tab, "Tomás Rivera")
  tab.click("Remove")
  tab.click("Keep")
  pick(tab, "Maya Okafor · Stripe")
  pass_to(tab, "Ruth Abara")
  tab
}

pub fn last_download(tab: BrowserTab) -> Text {
  file = tab.downloads().last() else panic("nothing was downloaded")
  file.text()
}

pub fn sign(tab: BrowserTab) {
  tab.click("Record")
  tab.click("Sign off")
  tab.click("Sign it")
}

pub fn from_menu(tab: BrowserTab, item: Str) {
  tab.click(css("#review-menu"))
  tab.click(item)
}

pub fn ask_to_close(tab: BrowserTab) { from_menu(tab, "Close, and start another") }

pub fn close(tab: BrowserTab) {
  ask_to_close(tab)
  tab.click("Close it")
}

pub fn saved_file(tab: BrowserTab) -> Text {
  from_menu(tab, "Save as a file")
  last_download(tab)
}

pub fn signed_file(tab: BrowserTab) -> Text {
  sign(tab)
  tab.click("Save for next quarter")
  last_download(tab)
}

// The page then asks who has opened it.
pub fn open_file(tab: BrowserTab, file: Str) {
  tab.add_file("review.json", "application/json", file.bytes)
  tab.type(css(".hero input[accept='.json']"), "review.json")
}

pub fn open_elsewhere(file: Str) -> BrowserTab {
  tab = open_tab("/", browser: "elsewhere")
  open_file(tab, file)
  tab
}
