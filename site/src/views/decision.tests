import test_tabs { BrowserTab, css, open_tab }
import ../company { clerks }
import ../steps {
  choose, column_notes, open_sample, pass_to, paste, pick, progress, question, queue, review_as,
  start,
}

with test_tabs

fn candidates(tab: BrowserTab) -> List<Text> { tab.texts(css(".candidate b")) }

test "the last administrator isn't removed until a successor is named" {
  tab = open_sample()
  tab.click("Remove")
  expect candidates(tab)[..3] == ["Ruth Abara", "Sven Olsen", "Mei Tan"]
  expect not candidates(tab).any(name => name is "Maya Okafor" | "Priya Nair" | "Victor Hale")
  tab.click("Cancel")
  expect progress(tab) == "0 kept · 0 to remove · 77 unreviewed"

  tab.click("Remove")
  tab.type("Find a colleague", "tomas")
  expect candidates(tab) == ["Tomás Rivera"]
  tab.press("enter")
  expect progress(tab) == "0 kept · 1 to remove · 76 unreviewed"
}

test "of two administrators the second needs a successor, whose account then has to stay" {
  tab = open_sample()
  pick(tab, "Kofi Mensah · Zendesk")
  tab.click("Remove")
  pick(tab, "Aisha Rahman · Zendesk")
  tab.click("Remove")
  expect tab.is_visible("Who takes over Zendesk?") and not candidates(tab).has("Kofi Mensah")
  tab.click("Cancel")

  pick(tab, "Tomás Rivera · GitHub")
  tab.click("Remove")
  choose(tab, "Elif Kaya")
  pick(tab, "Elif Kaya · GitHub")
  tab.click("Remove")
  expect tab.is_visible("This person is named to take over the tool. Withdraw that removal first.")
  expect progress(tab) == "0 kept · 2 to remove · 75 unreviewed"
}

test "the lead's own account can only be passed on, and never back to her" {
  tab = open_sample()
  pick(tab, "Maya Okafor · Stripe")
  expect tab.is_disabled("Keep") and tab.is_disabled("Remove")
  tab.type("Note", "I do refunds")
  pass_to(tab, "Ruth Abara")
  expect tab.is_visible("76 waiting for you")
  tab.click(css("#review-menu"))
  expect tab.texts(css("[role=menuitemradio] .badge")) == ["76 waiting", "1 waiting"]
  tab.press("escape")

  review_as(tab, "Ruth Abara")
  tab.reload()
  expect tab.is_visible("Maya Okafor passed this to Ruth Abara. “I do refunds”")
  tab.click("Pass on")
  expect candidates(tab).size == 22 and not candidates(tab).has("Maya Okafor")
  tab.click("Cancel")
  tab.click("Keep")
  expect tab.is_visible("Your queue is empty")
}

test "a half-written note stays with its account" {
  tab = open_sample()
  tab.type("Note", "Ask Ruth")
  pick(tab, "Noah Klein · AWS")
  expect tab.value("Note") == ""
  pick(tab, "Priya Nair · Gusto")
  expect tab.value("Note") == "Ask Ruth"
}

test "Undo gives back the note that went with the answer" {
  tab = open_sample()
  tab.type("Note", "Ask Ruth")
  tab.click("Keep")
  tab.click("Undo")
  expect tab.value("Note") == "Ask Ruth"
}

test "a question goes if another tab settles its account" {
  tab = open_sample()
  tab.click("Remove")
  open_tab("/").click("Keep")
  expect candidates(tab) == [] and question(tab) == "Does Elif Kaya still need GitHub?"
}

test "removing the only administrator asks for a successor, whatever the roles are called" {
  (bos, cys) = each(
    ("Non-prod admin", "User (non-admin)"),
    ("Non-prod admin", "Member"),
    ("Admin", "User (non-admin)"),
  )
  tab = paste("Email,Tool,Role / bo@,Wiki,{bos} / cy@,Wiki,{cys}")
  start(tab)
  pick(tab, "Bo Ek · Wiki")
  tab.click("Remove")
  expect tab.is_visible("Who takes over Wiki?")
}

test "the removal list says which of two namesakes is the successor" {
  tab = paste("Email,Tool,Role / bo@,Wiki,Admin", staff: "{clerks} / Cy Oh,cy2@,Cook")
  start(tab)
  tab.click("Remove")
  choose(tab, "Cy Oh (cy2@x.example)")
  tab.click("Removals")
  expect tab.texts(css("tbody tr"))
    == ["Wiki Bo Ek bo@x.example Admin First make Cy Oh (cy2@x.example) an administrator."]
  tab.click("Handovers")
  expect tab.texts(css(".request small")) == ["cy2@x.example"]
}

const one_suspended = "Email,Tool,Role,Status / bo@,Wiki,Admin,Active / cy@,Wiki,Admin,Suspended / di@,Wiki,Member,Active"

test "a suspended administrator doesn't count as one who's staying" {
  tab = paste(one_suspended)
  notes = column_notes(tab, "accounts")
  start(tab)
  expect queue(tab) == ["Bo Ek · Wiki Clerk", "Cy Oh · Wiki Clerk", "Di Fox · Wiki Clerk"]
  pick(tab, "Cy Oh · Wiki")
  badges = tab.texts(css(".account-card header .badge"))
  tab.click("Keep")

  pick(tab, "Bo Ek · Wiki")
  tab.click("Remove")
  expect tab.is_visible("Who takes over Wiki?")
  expect tab.texts(css(".candidate .badge")) == ["Has it", "Has it"]
  expect notes.is_empty() and badges == ["Administrator", "Suspended"]
}

fn remaining(tab: BrowserTab, account: Str) -> Text {
  pick(tab, account)
  tab.texts(css(".remaining")).join("").replace("If this is removed, Wiki is still run by ", "")
}

test "a suspended administrator needs no successor, and the card says first who remains" {
  tab = paste(one_suspended)
  start(tab)
  expect remaining(tab, "Cy Oh · Wiki") == "Bo Ek (bo@x.example, Admin)."
  tab.click("Remove")
  expect progress(tab) == "0 kept · 1 to remove · 2 unreviewed"
}

test "only an administrator who hasn't been removed is shown as remaining" {
  tab = paste("Email,Tool,Role / bo@,Wiki,ORG_ADMIN / cy@,Wiki,NON_ADMIN / di@,Wiki,NON_PROD_ADMIN")
  start(tab)
  expect remaining(tab, "Cy Oh · Wiki") == ""
  expect remaining(tab, "Bo Ek · Wiki") == "Di Fox (di@x.example, NON_PROD_ADMIN)."
  tab.click("Remove")
  expect remaining(tab, "Di Fox · Wiki") == ""
  tab.click("Remove")
  expect tab.is_visible("Who takes over Wiki?")
}

test "five remaining administrators are named, and the rest are counted" {
  people = List.filled_by(7, n => "P{n}")
  tab = paste(
    "Login,Tool,Admin / bot,Wiki,yes / bo,Mail,yes / {people.map(it => "{it.lower_ascii()},Wiki,yes").join(" / ")}",
    staff: "{clerks} / {people.join(" / ")}",
  )
  start(tab)
  tab.click("None of these is me")
  five = "P1 (p1), P2 (p2), P3 (p3), P4 (p4), P5 (p5)"
  expect remaining(tab, "P0 · Wiki") == "{five} and 1 more."
  tab.click("Remove")
  expect remaining(tab, "P6 · Wiki") == "{five}."
}
