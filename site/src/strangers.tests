// Before a review starts, the lead says which strangers are her.
import test_tabs { BrowserTab, css }
import ./steps { four_staff, paste, pick, progress, queue, start }

with test_tabs

const two_strangers = "Login,Tool / alee,Wiki / alee,Mail / buildbot,Wiki / bo,Wiki"

fn strangers(tab: BrowserTab) -> List<Text> { tab.texts(css(".strangers li")) }

test "the lead marks her own login among the strangers, and can then only pass its accounts on" {
  tab = paste(two_strangers, staff: four_staff)
  pasted = tab.stored(:local, "draft")
  start(tab)
  expect strangers(tab)
    == ["alee Login: alee Tools: Wiki, Mail", "buildbot Login: buildbot Tool: Wiki"]
  tab.click("Go back")
  expect tab.stored(:local, "draft") == pasted and tab.stored(:local, "review") is none

  start(tab)
  tab.click("alee is me")
  tab.click("The rest aren't me")
  for _ in 0..2 {
    expect queue(tab) == [
      "buildbot · Wiki Unknown holder",
      "Bo Ek · Wiki Peers lack it",
      "Ann Lee · Wiki No peers",
      "Ann Lee · Mail No peers",
    ]
    for tool in ["Wiki", "Mail"] {
      pick(tab, "Ann Lee · {tool}")
      expect tab.texts(css(".account-card .details")) == ["Manager · alee"]
      expect tab.is_disabled("Keep")
        and tab.is_disabled("Remove")
        and not tab.is_disabled("Pass on")
    }

    tab.reload()
  }

  pick(tab, "buildbot · Wiki")
  tab.click("Keep")
  expect progress(tab) == "1 kept · 0 to remove · 3 unreviewed"
}

test "nothing is asked if there are no strangers" {
  tab = paste("Login,Tool / bo,Wiki", staff: four_staff)
  start(tab)
  expect queue(tab) == ["Bo Ek · Wiki Peers lack it"]
}

test "however her rows name her, she's shown all that they say and judges none of them" {
  set_time_limit(120s)
  (name, wiki, mail, shown) = each(
    ("alee", ",alee,", ",ALEE,al@a.example", "Logins: alee, ALEE Email: al@a.example"),
    ("al@a.example", ",,al@a.example", ",,al@a.example", "Email: al@a.example"),
    ("A Lee", "A Lee,,", "\"Lee, A\",al1,", "Login: al1"),
    (
      "AL",
      "AL,al1,al@a.example",
      "al,al2,al@b.example",
      "Logins: al1, al2 Emails: al@a.example, al@b.example",
    ),
  )
  tab = paste("Name,Login,Email,Tool / {wiki},Wiki / Pat,,,Wiki / {mail},Mail")
  start(tab)
  expect strangers(tab) == ["{name} {shown} Tools: Wiki, Mail", "Pat Tool: Wiki"]
  tab.click("{name} is me")
  tab.click("The rest aren't me")
  for key in ["k", "k", "r", "right", "k", "r"] { tab.press(key) }
  expect queue(tab) == ["Ann Lee · Wiki No peers", "Ann Lee · Mail No peers"]
}
