import test_tabs { BrowserTab, css, open_tab }
import ../quarters { add_earlier, five_accounts, follow, four_removals, start_earlier }
import ../steps { close, open_elsewhere, open_review, paste, saved_file, sign, signed_file, start }

with test_tabs

const named = "The Q3 2026 review covered 7 accounts, as listed on 2026-09-30. Ann Lee signed it off on 2027-03-01."

fn with_good_file() -> BrowserTab {
  file = four_removals()
  tab = paste(five_accounts)
  add_earlier(tab, file)
  expect tab.is_visible(named)
  tab
}

test "each kind of unfit file is refused with its own reason, and the lists are untouched" {
  unsigned = start_earlier(five_accounts)
  same_day = paste(five_accounts, browser: "same day")
  start(same_day)
  refusals = [
    (saved_file(unsigned), "That review isn't signed off, so it can't be followed up."),
    (
      signed_file(same_day),
      "The earlier review was exported on 2026-12-31, which isn't before these lists.",
    ),
    ("Name,Tool", "That isn't a saved review, or it breaks the rules of one."),
  ]

  tab = open_tab("/")
  tab.type("Lists exported on", "2026-12-31")
  tab.type("Staff list", "Name,Job\nAnn,Clerk")
  before = tab.stored(:local, "draft")
  for (file, reason) in refusals {
    add_earlier(tab, file)
    expect tab.is_visible(reason) and not tab.is_visible("Take it off")
    expect tab.stored(:local, "draft") == before
  }
}

test "two files that are dropped at once are both refused" {
  set_time_limit(120s)
  file = four_removals()
  names: List<Text> = ["one.json", "two.json"]
  tab = paste(five_accounts)
  for name in names { tab.add_file(name, "application/json", file.bytes) }
  tab.drop_files(css("#box-earlier"), names)
  expect tab.is_visible("Only one earlier review can be followed up. Add the latest.")
  expect tab.is_visible("Add its file") and not tab.is_visible(named)
}

test "only a signed record offers its file" {
  tab = open_review(five_accounts)
  tab.click("Record")
  expect not tab.is_visible("Save for next quarter")
  sign(tab)
  expect tab.is_visible("Save for next quarter")
}

test "a good file outlasts a reload, and stops the review while the lists aren't later" {
  tab = with_good_file()
  tab.reload()
  expect tab.is_visible(named)

  tab.type("Lists exported on", "2026-09-30")
  expect tab.is_disabled("Start the review")
  expect tab.is_visible(
    "The earlier review was exported on 2026-09-30, which isn't before these lists. Change their date, or take it off."
  )
  if each(true, false) {
    tab.type("Lists exported on", "2026-10-01")
  } else {
    tab.click("Take it off")
  }

  expect not tab.is_disabled("Start the review")
}

test "the file is cleared with the lists" {
  tab = with_good_file()
  tab.click(each("Clear the lists", "Try it on a sample company"))
  tab.click("Discard")
  expect tab.stored(:local, "earlier") == "\{}"
}

test "closing a review leaves the file just when it leaves the lists" {
  (tab, is_signed) = (with_good_file(), each(false, true))
  start(tab)
  if is_signed { sign(tab) }
  close(tab)
  expect tab.is_visible(named) != is_signed and (tab.value("Accounts") == "") == is_signed
}

test "a file that another tab adds while the page is asking isn't erased" {
  file = four_removals()
  tab = paste(five_accounts)
  tab.click("Clear the lists")
  add_earlier(open_tab("/"), file)
  tab.click("Discard")
  expect tab.is_visible(named)
  expect tab.is_visible("Another tab has just changed this, so nothing was erased.")
}

test "looking at someone else's review doesn't add its earlier one to these lists" {
  tab = open_elsewhere(saved_file(follow(four_removals(), five_accounts)))
  tab.click("I'm not one of them")
  tab.click("Close it")
  expect tab.is_visible("Add its file")
}
