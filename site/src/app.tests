import test_tabs { css, open_tab }
import ./steps { open_busy_sample, open_sample, pass_to, pick, review_as, sign }

with test_tabs

test "a whole review, from the paste to the signature" {
  tab = open_tab("/")
  tab.type("Staff list", "Name,Job\nAnn,Clerk\nBo,Clerk")
  tab.type("Accounts", "Name,Tool,Role\nBo,Wiki,Admin\nAnn,Mail\nBo,Mail")
  tab.type("You are", "Ann")
  tab.click("Start the review")

  // The only possible successor is the reviewer herself.
  tab.click("Remove")
  expect tab.is_visible("Nobody on the staff list is able to.")
  tab.click("Cancel")
  tab.click("Keep")
  pass_to(tab, "Bo")
  tab.click("Remove")
  expect tab.has_text(css(".empty"), "1 account is with other reviewers.")

  review_as(tab, "Bo")
  tab.click("Keep")
  expect tab.is_visible("Every account has a verdict, so the review is ready to sign.")
  review_as(tab, "Ann")
  sign(tab)
  expect tab.texts(css(".stats div")) == ["Accounts 3", "Remove 1", "Unreviewed 0", "Keep 2"]
}

test "the page says so when a verdict can't be saved" {
  tab = open_sample()
  tab.set_storage_full(true)
  tab.click("Keep")
  expect tab.has_text(css("#notices"), "save")
}

test "every screen fits a phone" {
  set_time_limit(120s)
  tab = open_tab("/")
  tab.resize(360, 740)
  for step in ["Try it on a sample company", "Map", "Removals", "Handovers", "Record", "Queue"] {
    expect not tab.overflows_horizontally(css("html"))
    tab.click(step)
  }
}

test "random use never panics" {
  set_time_limit(180s)
  tab = open_busy_sample()
  tab.visit(each("/", "/record", "/handovers"))
  tab.run_random_steps(60)
}

test "on a phone, picking an account brings its question into view" {
  set_time_limit(120s)
  tab = open_sample()
  tab.resize(360, 740)
  pick(tab, "Noah Klein · AWS")
  expect 40.0 < tab.bounding_box(css(".account-card h1")).y < 200.0
}
