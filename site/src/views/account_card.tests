import test_tabs { css, open_tab }
import ../steps { details, open_review, open_sample, pick, queue }

with test_tabs

test "the lineups have the present and the old job, and count neither the holder nor a leaver" {
  tab = open_sample()
  expect tab.texts(css(".lineup figcaption")) == [
    "Now · Account executive Others with Gusto: 0 of 4",
    "Before · Accountant Others with Gusto: 3 of 3",
  ]
  expect tab.texts(css(".lineup .has small")) == ["Priya", "Ruth", "Sven", "Mei"]
  expect tab.texts(css(".lineup li:not(.has) small")) == ["Grace", "Omar", "Bea", "Declan"]
  expect tab.count(css("[aria-label='administers it']")) == 1

  pick(tab, "Victor Hale · Slack")
  expect tab.texts(css(".lineup figcaption"))
    == ["Before · Account executive Others with Slack: 5 of 5"]
  pick(tab, "deploy-bot · AWS")
  expect tab.count(css(".lineup")) == 0
}

test "a large team's lineup is cut short, but its count isn't" {
  tab = open_tab("/")
  tab.type("Staff list", "Name,Job\n" + List.filled_by(14, n => "P{n},Clerk").join("\n"))
  tab.type("Accounts", "Name,Tool\nP1,Wiki\nP13,Wiki")
  tab.type("You are", "P0")
  tab.click("Start the review")
  expect tab.texts(css(".lineup b")) == ["1 of 13"]
  expect tab.texts(css(".lineup .has small")) == ["P1", "P13"]
  expect tab.texts(css(".lineup .more")) == ["+4"]
}

test "the timeline is in order, and marks the idle stretch" {
  tab = open_sample()
  expect tab.texts(css(".timeline li")) == [
    "Granted Sep 16, 2024",
    "Moved from Accountant Apr 6, 2026",
    "Last sign-in May 29, 2026",
    "This review Dec 31, 2026",
  ]
  expect tab.texts(css(".timeline .idle div")) == ["Last sign-in", "This review"]

  pick(tab, "Priya Nair · Xero")
  expect tab.count(css(".timeline .idle")) == 0
}

test "people with no job aren't each other's peers, and the card says that none was given" {
  tab = open_review(
    "Email,Tool / bo@,Wiki / cy@,Wiki",
    staff: "Name,Email,Job / Ann Lee,ann@,Manager / Bo Ek,bo@, / Cy Oh,cy@,",
  )
  expect queue(tab) == ["Bo Ek · Wiki No peers", "Cy Oh · Wiki No peers"]
  expect tab.count(css(".batch")) == 0
  expect details(tab) == "No job given · bo@x.example"
}
