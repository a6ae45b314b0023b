// A question is left open while another tab closes or replaces the review.
import test_tabs { BrowserTab, css, open_tab }
import ./quarters { clerks_without_logins, saved_file, start_earlier }
import ./steps { progress, start }

with test_tabs

fn close(tab: BrowserTab) {
  for step in [css("#review-menu"), "Close, and start another", "Close it"] { tab.click(step) }
}

fn open_as_ann(tab: BrowserTab, file: Str) {
  tab.add_file("review.json", "application/json", file.bytes)
  tab.type(css(".hero input[accept='.json']"), "review.json")
  tab.click("I'm Ann Lee")
}

test "a batch that was asked about in one review isn't kept in the next" {
  tab = start_earlier(
    "Email,Tool,Role / bo@,Wiki,Member / cy@,Wiki,Member / di@,Wiki,Member",
    staff: clerks_without_logins,
  )
  tab.click("Keep 3 ordinary")

  other = open_tab("/", browser: "2026-09-30")
  close(other)
  other.type("Accounts", other.value("Accounts").replace("Wiki", "Bank"))
  start(other)
  if each(false, true) {
    file = saved_file(other)
    close(other)
    open_as_ann(other, file)
  }

  if tab.is_visible("Keep them") { tab.click("Keep them") }
  for it in [tab, other] { expect progress(it) == "0 kept · 0 to remove · 3 unreviewed" }

  for step in ["Keep 3 ordinary", "Keep them"] { tab.click(step) }
  for it in [tab, other] { expect progress(it) == "3 kept · 0 to remove · 0 unreviewed" }
}
