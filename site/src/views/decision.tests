import test_tabs { BrowserTab, css, open_tab }
import ../steps { choose, open_sample, pass_to, pick, progress, question, review_as }

with test_tabs

fn candidates(tab: BrowserTab) -> List<Text> { tab.texts(css(".candidate b")) }

test "the last administrator isn't removed until a successor is named" {
  tab = open_sample()
  tab.click("Remove")
  expect candidates(tab)[..3] == ["Ruth Abara", "Sven Olsen", "Mei Tan"]
  expect not candidates(tab).any(name => name is "Maya Okafor" | "Priya Nair" | "Victor Hale")
  tab.click("Cancel")
  expect progress(tab) == "0 kept · 0 to remove · 77 unreviewed"

  tab.click("Remove")
  tab.type("Find a colleague", "tomas")
  expect candidates(tab) == ["Tomás Rivera"]
  tab.press("enter")
  expect progress(tab) == "0 kept · 1 to remove · 76 unreviewed"
}

test "of two administrators the second needs a successor, whose account then has to stay" {
  tab = open_sample()
  pick(tab, "Kofi Mensah · Zendesk")
  tab.click("Remove")
  pick(tab, "Aisha Rahman · Zendesk")
  tab.click("Remove")
  expect tab.is_visible("Who takes over Zendesk?") and not candidates(tab).has("Kofi Mensah")
  tab.click("Cancel")

  pick(tab, "Tomás Rivera · GitHub")
  tab.click("Remove")
  choose(tab, "Elif Kaya")
  pick(tab, "Elif Kaya · GitHub")
  tab.click("Remove")
  expect tab.is_visible("This person is named to take over the tool. Withdraw that removal first.")
  expect progress(tab) == "0 kept · 2 to remove · 75 unreviewed"
}

test "the lead's own account can only be passed on, and never back to her" {
  tab = open_sample()
  pick(tab, "Maya Okafor · Stripe")
  expect tab.is_disabled("Keep") and tab.is_disabled("Remove")
  tab.type("Note", "I do refunds")
  pass_to(tab, "Ruth Abara")
  expect tab.is_visible("76 waiting for you")
  tab.click(css("#review-menu"))
  expect tab.texts(css("[role=menuitemradio] .badge")) == ["76 waiting", "1 waiting"]
  tab.press("escape")

  review_as(tab, "Ruth Abara")
  tab.reload()
  expect tab.is_visible("Maya Okafor passed this to Ruth Abara. “I do refunds”")
  tab.click("Pass on")
  expect candidates(tab).size == 22 and not candidates(tab).has("Maya Okafor")
  tab.click("Cancel")
  tab.click("Keep")
  expect tab.is_visible("Your queue is empty")
}

test "a half-written note stays with its account" {
  tab = open_sample()
  tab.type("Note", "Ask Ruth")
  pick(tab, "Noah Klein · AWS")
  expect tab.value("Note") == ""
  pick(tab, "Priya Nair · Gusto")
  expect tab.value("Note") == "Ask Ruth"
}

test "Undo gives back the note that went with the answer" {
  tab = open_sample()
  tab.type("Note", "Ask Ruth")
  tab.click("Keep")
  tab.click("Undo")
  expect tab.value("Note") == "Ask Ruth"
}

test "a question goes if another tab settles its account" {
  tab = open_sample()
  tab.click("Remove")
  open_tab("/").click("Keep")
  expect candidates(tab) == [] and question(tab) == "Does Elif Kaya still need GitHub?"
}
