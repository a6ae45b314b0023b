// What the page makes of job changes, and of people who moved from one job together.
import test_tabs { BrowserTab, css }
import ./company { clerks_and_leaver, end_of_q3 }
import ./steps { paste, queue, remarks, start }

with test_tabs

const others = [
  "Bo Ek,Engineer", "Cy Oh,Engineer", "Di Fox,Engineer", "Ed Ray,Support", "Fi Wu,Support",
]

// Starts a review of the first `count` of those. All have Mail, and all but Di have Helpdesk.
fn review_first(count: Size, cys_helpdesk: Str = "2025-01-01") -> BrowserTab {
  var accounts = "Name,Tool,Granted"
  for row in others[..count] {
    name = row.cut(',').0
    accounts += " / {name},Mail,2025-01-01"
    granted = if name == "Cy Oh" { cys_helpdesk } else { "2025-01-01" }
    if name != "Di Fox" { accounts += " / {name},Helpdesk,{granted}" }
  }

  tab = paste(
    accounts,
    staff: "Name,Job / Ann Lee,Manager / {others[..count].join(" / ")}",
    changes: "Name,Old job,Date / Bo Ek,Support,2026-06-01 / Cy Oh,Support,2026-09-01",
  )
  start(tab)
  tab
}

fn tiers(tab: BrowserTab) -> List<Text> { tab.texts(css(".tiers h3")) }

const both_left_over: List<Text> = [
  "Bo Ek · Helpdesk From an old job",
  "Cy Oh · Helpdesk From an old job",
]

test "two who moved together don't hide each other's leftovers" {
  tab = review_first(5)
  expect queue(tab)[..2] == both_left_over
  expect tab.texts(css(".reasons dd")) == [
    "It seems to survive from the Support job, which Bo Ek left on Jun 1, 2026. That's after leaving out 1 teammate who came from Support too, and could have the same leftovers.",
  ]
  tab.click("Keep 7 ordinary")
  tab.click("Keep them")
  expect queue(tab) == both_left_over
}

test "a fellow mover is left out even if his own account was granted since" {
  tab = review_first(5, cys_helpdesk: "2026-10-01")
  expect queue(tab)[0] == both_left_over[0] and tab.is_visible("Keep 8 ordinary")
}

test "with nobody left in the old job, the date of the grant still shows a shared leftover" {
  tab = review_first(3)
  expect queue(tab)[..2] == both_left_over and tiers(tab) == ["Out of place · 2", "Ordinary · 3"]
}

test "a job that was only renamed leaves nothing over" {
  expect tiers(review_first(2)) == ["Ordinary · 4"]
}

test "a stranger's move, and one that's still to come, get a notice and leave nothing over" {
  tab = paste(
    "Email,Tool / bo@,Wiki / cy@,Wiki",
    staff: clerks_and_leaver,
    changes: "Name,Old job,Date / Zed Poe,Manager,2026-06-01 / Bo Ek,Manager,2026-10-02",
    export_date: end_of_q3,
  )
  expect remarks(tab, "job_changes") == [
    "Line 2: Zed Poe isn't on the staff list, so this is ignored.",
    "Line 3: 2026-10-02 is still to come, so nothing is left over from this move yet.",
  ]
  start(tab)
  expect tab.texts(css(".batch")) == ["Keep 2 ordinary"]
}
