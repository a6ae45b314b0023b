import test_tabs { css, open_tab }
import ./steps { hold, open_sample, pass_to, progress, question, review_as }

with test_tabs

test "the keys work through the queue, but not while a note is being typed" {
  tab = open_sample()
  tab.press_in("Note", "k")
  expect progress(tab) == "0 kept · 0 to remove · 77 unreviewed"

  tab.click("Queue")
  for key in ["right", "r", "k"] { tab.press(key) }
  expect progress(tab) == "1 kept · 1 to remove · 75 unreviewed"
  expect question(tab) == "Does Kofi Mensah still need Zendesk?"
  tab.press("left")
  expect question(tab) == "Does Priya Nair still need Gusto?"
  tab.press("p")
  expect tab.is_visible("Who should review this?")
}

test "a key can't judge the reviewer's own account" {
  tab = open_sample()
  steps.pick(tab, "Maya Okafor · Stripe")
  tab.press("k")
  expect tab.is_visible("Nobody may judge their own access.")
  expect progress(tab) == "0 kept · 0 to remove · 77 unreviewed"
}

test "Undo takes answers back, the latest first, and shows each account again" {
  tab = open_sample()
  pass_to(tab, "Ruth Abara")
  tab.click("Remove")
  expect tab.texts(css(".last-step")) == ["Listed Elif Kaya's GitHub for removal."]
  tab.click("Undo")
  expect question(tab) == "Does Elif Kaya still need GitHub?"
  expect tab.texts(css(".last-step")) == ["Passed on Priya Nair's Gusto."]
  tab.press("u")
  expect tab.is_visible("77 waiting for you") and not tab.is_visible("Undo")
}

test "Undo leaves alone what another tab or another reviewer did" {
  tab = open_sample()
  tab.click("Keep")
  open_tab("/").click("Remove")
  tab.click("Undo")
  expect progress(tab) == "0 kept · 1 to remove · 76 unreviewed"

  steps.pick(tab, "Maya Okafor · Stripe")
  pass_to(tab, "Ruth Abara")
  review_as(tab, "Ruth Abara")
  tab.press("r")
  expect tab.is_visible("Undo")
  review_as(tab, "Maya Okafor")
  expect not tab.is_visible("Undo")
}

test "a batch keeps the ordinary accounts, but not an administrator's or the reviewer's own" {
  tab = open_sample()
  tab.click("Keep 46 ordinary")
  tab.click("Keep them")
  expect progress(tab) == "46 kept · 0 to remove · 31 unreviewed"
  expect tab.is_visible("Maya Okafor · DocuSign") and tab.is_visible("Hana Sato · AWS")
  tab.click("Undo")
  expect progress(tab) == "0 kept · 0 to remove · 77 unreviewed"
}

test "a batch keeps a half-written note, and skips what another tab has decided meanwhile" {
  tab = open_sample()
  steps.pick(tab, "Grace Liu · Slack")
  tab.type("Note", "Runs the sales channel")
  tab.click("Keep 46 ordinary")
  other = open_tab("/")
  steps.pick(other, "Priya Nair · Slack")
  other.click("Remove")

  tab.click("Keep them")
  expect progress(tab) == "45 kept · 1 to remove · 31 unreviewed"
  tab.click("Record")
  tab.type(css("input[type=search]"), "channel")
  expect tab.is_visible("Kept in a batch. Reason: “Runs the sales channel”")
}

test "a key that's held down decides one account" {
  tab = open_sample()
  tab.key_down("k")
  for _ in 0..3 { tab.key_repeat("k") }
  tab.key_up("k")
  expect progress(tab) == "1 kept · 0 to remove · 76 unreviewed"
}

test "holding Enter on Remove doesn't name a successor" {
  tab = open_sample()
  hold(tab, "enter", "Remove")
  expect progress(tab) == "0 kept · 0 to remove · 77 unreviewed"
  steps.choose(tab, "Mei Tan")
  expect progress(tab) == "0 kept · 1 to remove · 76 unreviewed"
}

test "no question is answered by the key that asked it" {
  set_time_limit(120s)
  tab = open_sample()
  (screen, button) = each(
    ("Queue", "Remove"),
    ("Queue", "Pass on"),
    ("Queue", "Keep 46 ordinary"),
    ("Record", "Sign off"),
  )
  tab.click(screen)
  before = tab.stored(:local, "review")
  hold(tab, each("enter", "space"), button)
  expect tab.stored(:local, "review") == before
}
