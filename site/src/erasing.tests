// A step that erases waits for an answer first, and another tab may do some work meanwhile.
import test_tabs { BrowserTab, css, open_tab }
import ./steps { ask_to_close }

with test_tabs

type Erasure = sample | clear | file | close

table accept_label(erasure: Erasure) -> Str {
  :sample or :clear => "Discard"
  :file             => "Replace it"
  :close            => "Close it"
}

fn ask(tab: BrowserTab, erasure: Erasure) {
  match erasure {
    :sample => tab.click("Try it on a sample company")
    :clear => tab.click("Clear the lists")
    :file => {
      tab.add_file("accounts.csv", "text/csv", "Name,Tool\nBo,Chat".bytes)
      tab.drop_files(css("#box-accounts"), ["accounts.csv"])
    }
    :close => {
      tab.click("Start the review")
      ask_to_close(tab)
    }
  }
}

fn saved(tab: BrowserTab) -> List<Text?> { ["draft", "review"].map(key => tab.stored(:local, key)) }

test "nothing is erased that was done after the question was asked" {
  set_time_limit(120s)
  (erasure, gives_verdict) = (Erasure.all[each(0..Erasure.all.size)], each(false, true))
  tab = open_tab("/")
  tab.paste("Staff list", "Name,Job\nAnn,Clerk\nBo,Clerk")
  tab.paste("Accounts", "Name,Tool\nBo,Wiki")
  tab.type("You are", "Ann")
  ask(tab, erasure)

  other = open_tab("/")
  if gives_verdict and erasure != :close { other.click("Start the review") }
  if other.is_visible(css(".account-card")) {
    other.click("Keep")
  } else {
    other.type("Accounts", "Name,Tool\nBo,Mail")
  }

  work = saved(other)
  tab.click(accept_label(erasure))
  expect saved(other) == work
  expect tab.is_visible("Another tab has just changed this, so nothing was erased.")
}
