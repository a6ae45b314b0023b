// A question is left open while another tab closes or replaces the review.
import test_tabs { BrowserTab, css, open_blank_tab, open_tab }
import ./quarters {
  answer, clerks_without_logins, follow, keep_the_rest, saved_file, signed_file, start_earlier,
}
import ./steps { pick, progress, start }

with test_tabs

fn close(tab: BrowserTab) {
  for step in [css("#review-menu"), "Close, and start another", "Close it"] { tab.click(step) }
}

fn open_as_ann(tab: BrowserTab, file: Str) {
  tab.add_file("review.json", "application/json", file.bytes)
  tab.type(css(".hero input[accept='.json']"), "review.json")
  tab.click("I'm Ann Lee")
}

test "a batch that was asked about in one review isn't kept in the next" {
  tab = start_earlier(
    "Email,Tool,Role / bo@,Wiki,Member / cy@,Wiki,Member / di@,Wiki,Member",
    staff: clerks_without_logins,
  )
  tab.click("Keep 3 ordinary")

  other = open_tab("/", browser: "2026-09-30")
  close(other)
  other.type("Accounts", other.value("Accounts").replace("Wiki", "Bank"))
  start(other)
  if each(false, true) {
    file = saved_file(other)
    close(other)
    open_as_ann(other, file)
  }

  if tab.is_visible("Keep them") { tab.click("Keep them") }
  for it in [tab, other] { expect progress(it) == "0 kept · 0 to remove · 3 unreviewed" }

  for step in ["Keep 3 ordinary", "Keep them"] { tab.click(step) }
  for it in [tab, other] { expect progress(it) == "3 kept · 0 to remove · 0 unreviewed" }
}

// Returns a review in which every question can be asked, and one answer can be undone.
fn busy_review() -> BrowserTab {
  accounts = "Email,Tool,Role / bo@,Wiki,Admin / cy@,Wiki,Member / di@,Wiki,Member / bo@,Mail,Member / cy@,Chat,Member"
  earlier = start_earlier(accounts)
  keep_the_rest(earlier)
  tab = follow(signed_file(earlier), accounts)
  answer(tab, "Cy Oh · Chat", "Keep")
  pick(tab, "Bo Ek · Wiki")
  tab
}

type Question =
  | ordinary
  | again
  | remove_all
  | successor
  | pass_on
  | undo
  | withdraw
  | sign_off
  | close

// Returns the presses that ask a question, followed by the one that answers it.
fn presses(question: Question) -> List<Text> {
  colleague = css(".candidate b", text: "Di Fox")
  match question {
    :ordinary => ["Keep 2 ordinary", "Keep them"]
    :again => ["Keep again · 1", "Keep them again"]
    :remove_all => ["Remove all 2", "Remove them"]
    :successor => ["Remove", colleague]
    :pass_on => ["Pass on", colleague]
    :undo => ["Undo"]
    :withdraw => ["Record", "Cy Oh, Chat", "Withdraw the verdict"]
    :sign_off => ["Record", "Sign off", "Sign it"]
    :close => [css("#review-menu"), "Close, and start another", "Close it"]
  }
}

// Each replacement has the same people and verdicts, so that the old answer would fit it.
type Replacement = nothing | same_accounts | other_accounts

// A tab that's frozen, or that's been left and come back to, may miss some of what's saved.
type Hearing = every_step | last_step | no_step

fn replace_review(tab: BrowserTab, replacement: Replacement, hearing: Hearing) {
  other = open_blank_tab(browser: if hearing == :every_step { "2026-12-31" } else { "apart" })
  if hearing != :every_step { other.store(:local, "review", tab.stored(:local, "review")) }
  other.visit("/")
  file = saved_file(other)
  close(other)
  match replacement {
    :nothing => {}
    :same_accounts => open_as_ann(other, file)
    :other_accounts => open_as_ann(other, file.replace("Wiki", "Bank"))
  }

  if hearing != :every_step {
    tab.store(:local, "review", other.stored(:local, "review"), is_heard: hearing == :last_step)
  }
}

test "no answer changes anything once its review has been closed or replaced" {
  set_time_limit(120s)
  steps = presses(Question.all[each(0..Question.all.size)])
  (replacement, hearing) = (Replacement.all[each(0..3)], Hearing.all[each(0..3)])
  tab = busy_review()
  for step in steps[..steps.size - 1] { tab.click(step) }
  yes = steps[steps.size - 1]
  expect tab.is_visible(yes)

  replace_review(tab, replacement, hearing)
  saved = tab.stored(:local, "review")
  is_asking = tab.is_visible(yes)
  if is_asking { tab.click(yes) }
  expect tab.stored(:local, "review") == saved
  expect not is_asking or tab.screen().contains("Another tab has")
}
