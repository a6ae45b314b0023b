import test_tabs { BrowserTab, open_tab }
import ./steps { close, pass_to, pick, review_as, start }

with test_tabs

type Detour = reload | other_reviewer | undo_verdict | undo_pass | undo_batch | withdraw

fn take_detour(tab: BrowserTab, detour: Detour) {
  match detour {
    :reload => tab.reload()
    :other_reviewer => for name in ["Di", "Ann"] { review_as(tab, name) }
    :undo_verdict => for step in ["Remove", "Undo"] { tab.click(step) }
    :undo_pass => {
      pass_to(tab, "Di")
      tab.click("Undo")
    }
    :undo_batch => for step in ["Keep 1 ordinary", "Keep them", "Undo"] { tab.click(step) }
    :withdraw => for step in [
      "Keep",
      "Record",
      "Cy, Wiki",
      "Withdraw the verdict",
      "Close",
      "Queue",
    ] {
      tab.click(step)
    }
  }
}

// Ann has passed Bo's account to Di, and written a note on Cy's.
fn open_with_note() -> BrowserTab {
  tab = open_tab("/")
  tab.paste("Staff list", "Name,Job\nAnn,Boss\nBo,Clerk\nCy,Clerk\nDi,Boss")
  tab.paste("Accounts", "Name,Tool\nBo,Wiki\nCy,Wiki")
  tab.type("You are", "Ann")
  tab.click("Start the review")
  pass_to(tab, "Di")
  tab.type("Note", "Ask Bo")
  tab
}

test "a note outlasts anything that leaves its account waiting" {
  tab = open_with_note()
  for detour in Detour.all {
    take_detour(tab, detour)
    expect (detour, tab.value("Note")) == (detour, "Ask Bo")
  }
}

test "a half-written note isn't handed to another reviewer, or to the next review" {
  tab = open_with_note()
  pass_to(tab, "Di")
  review_as(tab, "Di")
  pick(tab, "Cy · Wiki")
  expect tab.value("Note") == ""
  tab.type("Note", "Di's doubt")

  review_as(tab, "Ann")
  for step in ["Record", "Cy, Wiki", "Take it back"] { tab.click(step) }
  expect tab.value("Note") == "Ask Bo"

  tab.click("Close")
  close(tab)
  start(tab)
  pick(tab, "Cy · Wiki")
  expect tab.value("Note") == ""
}
