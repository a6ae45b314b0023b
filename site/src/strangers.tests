// Before a review starts, the lead says which strangers are her.
import test_tabs { BrowserTab, css, open_tab }
import ./steps { close, details, hold, paste, pick, progress, queue, sign, start }

with test_tabs

const two_strangers = "Login,Tool / alee,Wiki / alee,Mail / buildbot,Wiki / bo,Wiki"

fn strangers(tab: BrowserTab) -> List<Text> { tab.texts(css(".strangers li")) }

test "the lead marks her own login among the strangers, and can then only pass its accounts on" {
  tab = paste(two_strangers)
  pasted = tab.stored(:local, "draft")
  start(tab)
  expect strangers(tab)
    == ["alee Login: alee Tools: Wiki, Mail", "buildbot Login: buildbot Tool: Wiki"]
  tab.click("Go back")
  expect tab.stored(:local, "draft") == pasted and tab.stored(:local, "review") is none

  start(tab)
  tab.click("alee is me")
  tab.click("The rest aren't me")
  for _ in 0..2 {
    expect queue(tab) == [
      "buildbot · Wiki Unknown holder",
      "Bo Ek · Wiki Peers lack it",
      "Ann Lee · Wiki No peers",
      "Ann Lee · Mail No peers",
    ]
    for tool in ["Wiki", "Mail"] {
      pick(tab, "Ann Lee · {tool}")
      expect details(tab) == "Manager · alee"
      expect tab.is_disabled("Keep")
        and tab.is_disabled("Remove")
        and not tab.is_disabled("Pass on")
    }

    tab.reload()
  }

  pick(tab, "buildbot · Wiki")
  tab.click("Keep")
  expect progress(tab) == "1 kept · 0 to remove · 3 unreviewed"
}

test "nothing is asked if there are no strangers" {
  tab = paste("Login,Tool / bo,Wiki")
  start(tab)
  expect queue(tab) == ["Bo Ek · Wiki Peers lack it"]
}

test "however her rows name her, she's shown all that they say and judges none of them" {
  set_time_limit(120s)
  (name, wiki, mail, shown) = each(
    ("alee", ",alee,", ",ALEE,al@a.example", "Logins: alee, ALEE Email: al@a.example"),
    ("al@a.example", ",,al@a.example", ",,al@a.example", "Email: al@a.example"),
    ("A Lee", "A Lee,,", "\"Lee, A\",al1,", "Login: al1"),
    (
      "AL",
      "AL,al1,al@a.example",
      "al,al2,al@b.example",
      "Logins: al1, al2 Emails: al@a.example, al@b.example",
    ),
  )
  tab = paste("Name,Login,Email,Tool / {wiki},Wiki / Pat,,,Wiki / {mail},Mail")
  start(tab)
  expect strangers(tab) == ["{name} {shown} Tools: Wiki, Mail", "Pat Tool: Wiki"]
  tab.click("{name} is me")
  tab.click("The rest aren't me")
  for key in ["k", "k", "r", "right", "k", "r"] { tab.press(key) }
  expect queue(tab) == ["Ann Lee · Wiki No peers", "Ann Lee · Mail No peers"]
}

fn mark_alee(accounts: Str = two_strangers, sign_ins: Str = "") -> BrowserTab {
  tab = paste(accounts, sign_ins: sign_ins)
  start(tab)
  tab.click("alee is me")
  tab
}

test "a mark outlasts going back, can be taken off, and isn't handed to another lead" {
  tab = mark_alee()
  tab.press("escape")
  start(tab)
  expect tab.is_checked("alee is me")
  if each(false, true) {
    tab.click("alee is me")
  } else {
    tab.click("Go back")
    tab.type("You are", "Cy Oh")
    start(tab)
  }

  tab.click("None of these is me")
  expect queue(tab).count(row => row.ends_with("Unknown holder")) == 3
}

test "the question goes if another tab changes the lists or the lead" {
  tab = mark_alee()
  (field, text) = each(("Accounts", "Login,Tool\nalee,Wiki\nann.lee,Wiki"), ("You are", "Cy Oh"))
  open_tab("/").type(field, text)
  expect strangers(tab).is_empty() and tab.stored(:local, "review") is none
}

test "the key that starts the review doesn't answer the question too" {
  (tab, key) = (paste(two_strangers), each("enter", "space"))
  hold(tab, key, "Start the review")
  expect tab.is_visible("None of these is me")
}

test "a sign-in that a mark leaves in doubt is pointed out before the review starts" {
  tab = mark_alee(
    accounts: "Login,Tool / alee,Wiki / ann,Wiki",
    sign_ins: "Name,Tool,Date / Ann Lee,Wiki,2026-12-30 / alee,Wiki,2026-01-01",
  )
  expect tab.texts(css(".new-notices p"))
    == ["Last sign-ins, line 2: No one Wiki account matches Ann Lee, so this is ignored."]
  tab.click("These are all me")
  expect queue(tab) == [
    "Ann Lee · Wiki alee No peers · Idle 364 days",
    "Ann Lee · Wiki ann No peers · No sign-in date",
  ]
}

test "a marked administrator is on the staff, and so counts as one who remains" {
  tab = mark_alee(accounts: "Login,Tool,Role / alee,Wiki,Owner / bo,Wiki,Admin")
  tab.click("These are all me")
  pick(tab, "Bo Ek · Wiki")
  expect tab.is_visible("If this is removed, Wiki is still run by Ann Lee (alee, Owner).")
}

test "closing a signed review erases its lists, though a stranger was marked" {
  tab = mark_alee()
  tab.click("The rest aren't me")
  sign(tab)
  close(tab)
  expect tab.value("Accounts") == ""
}
