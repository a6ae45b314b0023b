// Steps that the page tests share.
import test_tabs { BrowserTab, css, open_tab }

pub fn open_sample() -> BrowserTab {
  tab = open_tab("/")
  tab.click("Try it on a sample company")
  tab
}

// Opens an account that's in the queue, given as "Priya Nair · Gusto".
pub fn pick(tab: BrowserTab, account: Str) { tab.click(css(".queue-row span", text: account)) }

pub fn question(tab: BrowserTab) -> Text { tab.texts(css(".account-card h1")).join("") }

pub fn progress(tab: BrowserTab) -> Text { tab.texts(css(".progress small")).join("") }

pub fn choose(tab: BrowserTab, colleague: Str) { tab.click(css(".candidate b", text: colleague)) }

pub fn pass_to(tab: BrowserTab, colleague: Str) {
  tab.click("Pass on")
  choose(tab, colleague)
}

pub fn review_as(tab: BrowserTab, name: Str) {
  tab.click(css("#review-menu"))
  tab.click(css("[role=menuitemradio] span", text: "Review as {name}"))
}

// Removes two accounts, passes on two and keeps one.
pub fn open_busy_sample() -> BrowserTab {
  tab = open_sample()
  tab.type("Note", "Moved to sales")
  tab.click("Remove")
  choose(tab, "Ruth Abara")
  tab.type("Note", "Still coding?")
  pass_to(tab, "Tomás Rivera")
  tab.click("Remove")
  tab.click("Keep")
  pick(tab, "Maya Okafor · Stripe")
  pass_to(tab, "Ruth Abara")
  tab
}

pub fn last_download(tab: BrowserTab) -> Text {
  file = tab.downloads().last() else panic("nothing was downloaded")
  file.text()
}

pub fn sign(tab: BrowserTab) {
  tab.click("Record")
  tab.click("Sign off")
  tab.click("Sign it")
}
