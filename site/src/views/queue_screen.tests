import test_tabs { css, open_tab }
import ../company { clerks_and_leaver }
import ../steps { open_review, open_sample, paste, pick, progress, question, queue, start }

with test_tabs

test "the sample's odd accounts come first" {
  tab = open_sample()
  expect tab.texts(css(".tiers h3")) == ["Out of place · 12", "Worth a look · 7", "Ordinary · 58"]
  expect tab.texts(css(".queue-row"))[..13] == [
    "Priya Nair · Gusto From an old job · Peers lack it · Idle 216 days",
    "Elif Kaya · GitHub From an old job · Peers lack it · Idle 345 days",
    "Victor Hale · Salesforce Has left",
    "Kofi Mensah · Zendesk From an old job · Peers lack it",
    "Victor Hale · Slack Has left",
    "Victor Hale · DocuSign Has left",
    "Priya Nair · Xero From an old job · Peers lack it",
    "Noah Klein · AWS Peers lack it · Never used",
    "deploy-bot · AWS Unknown holder",
    "Maya Okafor · Stripe Peers lack it",
    "Ingrid Berg · Figma Peers lack it",
    "Leo Marchetti · Figma Peers lack it",
    "Grace Liu · Salesforce Unusual admin",
  ]
}

test "the card explains what's unusual" {
  tab = open_sample()
  expect question(tab) == "Does Priya Nair still need Gusto?"
  expect tab.texts(css(".reasons dd")) == [
    "It seems to survive from the Accountant job, which Priya Nair left on Apr 6, 2026.",
    "None of the 4 other people in this job has Gusto.",
    "Nobody has signed in to it for a quarter or more.",
  ]

  pick(tab, "Ingrid Berg · Figma")
  expect tab.texts(css(".reasons dd")) == ["Only 1 of the 5 other people in this job has Figma."]
  pick(tab, "Maya Okafor · Stripe")
  expect tab.texts(css(".reasons dd")) == ["The one other person in this job doesn't have Stripe."]
}

test "a verdict moves the queue on, and shows after a reload and in another tab" {
  tab = open_sample()
  other = open_tab("/")
  tab.type("Note", "Covers payroll")
  tab.click("Keep")
  expect question(tab) == "Does Elif Kaya still need GitHub?" and tab.value("Note") == ""
  other.click("Remove")
  tab.click("Remove")

  tab.reload()
  expect progress(tab) == "1 kept · 2 to remove · 74 unreviewed"
  widths = [1, 2, 3].map(part => tab.attribute(css(".bar > :nth-child({part})"), "style") else "")
  expect widths == ["flex-grow: 1;", "flex-grow: 2;", "flex-grow: 74;"]
  expect other.is_visible("74 waiting for you")
}

test "a double click doesn't decide the next account too" {
  tab = open_sample()
  tab.double_click("Keep")
  expect progress(tab) == "1 kept · 0 to remove · 76 unreviewed"
}

test "the list gives the logins of one person's accounts with a tool, even once one is decided" {
  tab = paste("Login,Tool / bek,Wiki / bek2,Wiki / cy,Wiki / bek,Mail / cy,Mail")
  start(tab)
  expect queue(tab)[..4] == [
    "Bo Ek · Wiki bek Clerk",
    "Bo Ek · Wiki bek2 Clerk",
    "Cy Oh · Wiki Clerk",
    "Bo Ek · Mail Clerk",
  ]
  tab.click("Keep")
  expect tab.texts(css(".queue-row .login")) == ["bek2"]
}

test "a long tier is cut short, but the keys and “Remove all” reach the rest" {
  set_time_limit(120s)
  tools = List.filled_by(25, n => "T{n + 1}")
  tab = open_review(
    "Login,Tool / {tools.map(tool => "bo,{tool}").join(" / ")}",
    staff: clerks_and_leaver,
  )
  expect tab.texts(css(".tiers h3")) == ["Out of place · 25"] and tab.is_visible("And 5 more.")
  expect queue(tab) == tools[..20].map(tool => "Bo Ek · {tool} Peers lack it")
  tab.press("left")
  expect question(tab) == "Does Bo Ek still need T25?"

  for step in ["Remove all 25", "Remove them"] { tab.click(step) }
  expect progress(tab) == "0 kept · 25 to remove · 0 unreviewed"
  expect tab.texts(css(".last-step")) == ["Listed 25 of Bo Ek's accounts for removal."]
}
