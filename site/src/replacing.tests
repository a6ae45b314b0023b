// A question is left open while another tab closes or replaces the review.
import json
import test_tabs { BrowserTab, css, open_blank_tab, open_tab }
import time { Date }
import ./company { clerks_without_logins, lists_of }
import ./reading/lists { read_lists }
import ./rules/entry { Verdict }
import ./rules/fixtures { ann, today }
import ./rules/matching { with_earlier }
import ./rules/review { Review }
import ./rules/summary { summarize }
import ./steps { answer, close, open_file, open_review, paste, pick, progress, saved_file, start }

with test_tabs

fn open_as_ann(tab: BrowserTab, file: Str) {
  open_file(tab, file)
  tab.click("I'm Ann Lee")
}

test "a batch that was asked about in one review isn't kept in the next" {
  tab = open_review(
    "Email,Tool,Role / bo@,Wiki,Member / cy@,Wiki,Member / di@,Wiki,Member",
    staff: clerks_without_logins,
  )
  tab.click("Keep 3 ordinary")

  other = open_tab("/")
  close(other)
  other.type("Accounts", other.value("Accounts").replace("Wiki", "Bank"))
  start(other)
  if each(false, true) {
    file = saved_file(other)
    close(other)
    open_as_ann(other, file)
  }

  if tab.is_visible("Keep them") { tab.click("Keep them") }
  for it in [tab, other] { expect progress(it) == "0 kept · 0 to remove · 3 unreviewed" }

  for step in ["Keep 3 ordinary", "Keep them"] { tab.click(step) }
  for it in [tab, other] { expect progress(it) == "3 kept · 0 to remove · 0 unreviewed" }
}

// Returns a follow-up in which every question can be asked. It's made by the rules, for speed.
fn follow_up_file() -> Text {
  lists = lists_of(
    staff: "Name,Job\nAnn Lee,Manager\nBo Ek,Clerk\nCy Oh,Clerk\nDi Fox,Clerk",
    accounts: "Name,Tool,Role\nBo Ek,Wiki,Admin\nCy Oh,Wiki\nDi Fox,Wiki\nBo Ek,Mail\nCy Oh,Chat",
  )
  last_year = Date { year: 2026, month: 9, day: 30 }
  var earlier = Review(read_lists(lists, last_year).directory, ann)
  for id in earlier.directory.account_ids() {
    earlier.decide(id, Verdict { choice: :keep, reviewer: ann, date: last_year })
  }

  earlier.sign_off(ann, last_year)
  summary = summarize(earlier) else panic("it's signed")
  json.encode(Review(with_earlier(read_lists(lists, today).directory, summary), ann))
}

type Question =
  | ordinary
  | again
  | remove_all
  | successor
  | pass_on
  | undo
  | withdraw
  | sign_off
  | close

// Returns the presses that ask a question, followed by the one that answers it.
fn presses(question: Question) -> List<Text> {
  colleague = css(".candidate b", text: "Di Fox")
  match question {
    :ordinary => ["Keep 2 ordinary", "Keep them"]
    :again => ["Keep again · 1", "Keep them again"]
    :remove_all => ["Remove all 2", "Remove them"]
    :successor => ["Remove", colleague]
    :pass_on => ["Pass on", colleague]
    :undo => ["Undo"]
    :withdraw => ["Record", "Cy Oh, Chat", "Withdraw the verdict"]
    :sign_off => ["Record", "Sign off", "Sign it"]
    :close => [css("#review-menu"), "Close, and start another", "Close it"]
  }
}

// Each replacement has the same people and verdicts, so that the old answer would fit it.
type Replacement = nothing | same_accounts | other_accounts

// A tab that's frozen, or that's been left and come back to, may miss some of what's saved.
type Hearing = every_step | last_step | no_step

fn replace_review(tab: BrowserTab, replacement: Replacement, hearing: Hearing) {
  other = open_blank_tab(browser: if hearing == :every_step { "tab" } else { "apart" })
  if hearing != :every_step { other.store(:local, "review", tab.stored(:local, "review")) }
  other.visit("/")
  file = saved_file(other)
  close(other)
  match replacement {
    :nothing => {}
    :same_accounts => open_as_ann(other, file)
    :other_accounts => open_as_ann(other, file.replace("Wiki", "Bank"))
  }

  if hearing != :every_step {
    tab.store(:local, "review", other.stored(:local, "review"), is_heard: hearing == :last_step)
  }
}

// Asks the question, has the review replaced, and then answers if the page still asks.
fn expect_answer_changes_nothing(tab: BrowserTab, question: Question, replace: fn()) {
  // This gives Undo something to take back.
  answer(tab, "Cy Oh · Chat", "Keep")
  pick(tab, "Bo Ek · Wiki")
  steps = presses(question)
  for step in steps[..steps.size - 1] { tab.click(step) }
  yes = steps[steps.size - 1]
  expect tab.is_visible(yes)

  replace()
  saved = tab.stored(:local, "review")
  is_asking = tab.is_visible(yes)
  if is_asking { tab.click(yes) }
  expect tab.stored(:local, "review") == saved
  expect not is_asking or tab.screen().contains("Another tab has")
}

fn try_each_replacement(question: Question) {
  (replacement, hearing) = (Replacement.all[each(0..3)], Hearing.all[each(0..3)])
  tab = open_tab("/")
  open_as_ann(tab, follow_up_file())
  expect_answer_changes_nothing(tab, question, () => replace_review(tab, replacement, hearing))
}

test "no answer changes anything once its review has been closed or replaced" {
  set_time_limit(120s)
  try_each_replacement(each(Question.ordinary, :successor, :pass_on, :undo, :close))
}

// These are apart because a table needs Chromium, which is slower.
test "nor does an answer that's given beside a table" {
  set_time_limit(120s)
  try_each_replacement(each(Question.again, :remove_all, :withdraw, :sign_off))
}

// An older version may still be open in another tab. It saves no `opening`, so only the accounts
// tell its reviews apart.
test "nor does one whose review an older version opened, and has replaced" {
  set_time_limit(120s)
  (question, is_heard) = (Question.all[each(0..Question.all.size)], each(true, false))
  tab = open_blank_tab()
  tab.store(:local, "review", `{"reviewer":0,"review":` + follow_up_file() + `}`)
  tab.visit("/")
  expect_answer_changes_nothing(tab, question, () => {
    saved = tab.stored(:local, "review") else panic("it has been answered")
    tab.store(:local, "review", saved.replace("Wiki", "Bank"), is_heard: is_heard)
  })

  // A tab that has heard withdraws every question that's part of a screen.
  if is_heard and question is not :ordinary | :sign_off | :close {
    expect not tab.screen().contains("Another tab has")
  }
}

test "an open card goes if the review that takes its place has no such account" {
  set_time_limit(120s)
  smaller = paste("Email,Tool / bo@,Wiki", browser: "apart")
  start(smaller)
  tab = open_tab("/")
  open_as_ann(tab, follow_up_file())
  for step in each(["Record", "Cy Oh, Chat"], ["Map", "Cy Oh's Chat: Out of place"]) {
    tab.click(step)
  }

  expect tab.is_visible(css(".account-dialog"))

  tab.store(:local, "review", smaller.stored(:local, "review"))
  expect not tab.is_visible(css(".account-dialog"))
  tab.click("Queue")
  expect progress(tab) == "0 kept · 0 to remove · 1 unreviewed"
}

test "a review that the browser has no room for can still be answered and closed" {
  tab = open_tab("/")
  tab.set_storage_full(true)
  open_as_ann(tab, follow_up_file())
  for step in ["Keep 2 ordinary", "Keep them"] { tab.click(step) }
  expect progress(tab) == "2 kept · 0 to remove · 3 unreviewed"
  close(tab)
  expect tab.is_visible("Start the review") and not tab.screen().contains("Another tab has")
}
