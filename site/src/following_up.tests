import test_tabs { BrowserTab, css }
import ./company { clerks_and_leaver }
import ./quarters {
  add_earlier, earlier_removals, five_accounts, follow, four_removals, start_earlier,
}
import ./steps {
  answer, open_elsewhere, pass_to, paste, pick, progress, queue, review_as, saved_file, signed_file,
  start,
}

with test_tabs

fn earlier_line(tab: BrowserTab, account: Str) -> List<Text> {
  pick(tab, account)
  tab.texts(css(".account-card .earlier"))
}

test "a matched account's card and pass request give the earlier verdict, but it gets none now" {
  before = start_earlier("Email,Tool / bo@,Wiki / cy@,Wiki / di@,Wiki / bo@,Mail")
  answer(before, "Bo Ek · Wiki", "Keep", note: "Writes the manual")
  pick(before, "Di Fox · Wiki")
  pass_to(before, "Bo Ek")
  before.click("Keep 1 ordinary")
  before.click("Keep them")

  tab = follow(signed_file(before), "Email,Tool / bo@,Wiki / cy@,Wiki / di@,Wiki / cy@,Mail")
  expect progress(tab) == "0 kept · 0 to remove · 4 unreviewed"
  expect earlier_line(tab, "Cy Oh · Mail") == []
  lines = [
    ("Bo Ek · Wiki", "In the Q3 2026 review, Ann Lee kept it on Mar 1, 2027. “Writes the manual”"),
    ("Cy Oh · Wiki", "In the Q3 2026 review, Ann Lee kept it in a batch on Mar 1, 2027."),
    ("Di Fox · Wiki", "In the Q3 2026 review, it was left unreviewed."),
  ]
  for (account, line) in lines {
    expect earlier_line(tab, account) == [line]
    pass_to(tab, if account == "Bo Ek · Wiki" { "Cy Oh" } else { "Bo Ek" })
  }

  tab.click("Handovers")
  for (_, line) in lines { expect tab.texts(css(".letter")).join("").count(line) == 1 }
}

test "a removal that wasn't done leads the queue, and one that's only disabled is next" {
  tab = follow(four_removals(), five_accounts)
  expect queue(tab)[..2] == ["Bo Ek · Wiki Removal not done", "Cy Oh · Wiki Only disabled"]
  expect tab.texts(css(".tiers h3")) == ["Out of place · 1", "Worth a look · 1", "Ordinary · 3"]
  expect tab.texts(css(".account-card .earlier"))
    == ["In the Q3 2026 review, Ann Lee chose to remove it on Mar 1, 2027. “Not needed”"]
  expect tab.is_visible("Keep 3 ordinary")
}

test "a file that's taken off before the start changes nothing" {
  file = four_removals()
  tab = paste(five_accounts)
  add_earlier(tab, file)
  tab.click("Take it off")
  start(tab)
  expect tab.is_visible("Keep 5 ordinary") and not tab.is_visible(css(".earlier"))
}

test "no number of other findings outweighs a removal that wasn't done" {
  tab = follow(
    four_removals(),
    "Email,Tool,Role,Last login / ed@,Wiki,Admin,never / bo@,Wiki,,2026-12-30 / cy@,Wiki,,2026-12-30",
    staff: clerks_and_leaver,
  )
  expect queue(tab)[..2] == ["Bo Ek · Wiki Removal not done", "Cy Oh · Wiki Removal not done"]
  expect queue(tab)[2] == "Ed Ray · Wiki Has left · Never used"
}

test "a removal follows its account when the holder is off the list, or is the lead" {
  accounts = "Email,Tool,Role / ann@,Wiki,Member / bo@,Wiki,Member / ed@,Wiki,Member"
  before = start_earlier(accounts, staff: clerks_and_leaver)
  answer(before, "Ed Ray · Wiki", "Remove")
  answer(before, "Bo Ek · Wiki", "Keep")
  pass_to(before, "Bo Ek")
  review_as(before, "Bo Ek")
  before.click("Remove")
  review_as(before, "Ann Lee")

  tab = follow(signed_file(before), accounts)
  tab.click("None of these is me")
  expect queue(tab)[..2] == [
    "ed@x.example · Wiki Removal not done · Unknown holder",
    "Ann Lee · Wiki Removal not done · No peers",
  ]
  expect earlier_line(tab, "ed@x.example · Wiki")
    == ["In the Q3 2026 review, when it was Ed Ray's, Ann Lee chose to remove it on Mar 1, 2027."]

  pick(tab, "Ann Lee · Wiki")
  expect tab.is_disabled("Keep") and tab.is_disabled("Remove")
  pass_to(tab, "Cy Oh")
  tab.click("Handovers")
  expect tab.has_text(css(".letter"), "Bo Ek chose to remove it on Mar 1, 2027.")
  expect earlier_removals(tab) == [
    "Wiki ann@x.example Ann Lee Bo Ek 2027-03-01 Still open",
    "Wiki ed@x.example Ed Ray Ann Lee 2027-03-01 Still open",
  ]
}

test "a removal is unclear if its holder has an account under another login that has no match" {
  before = start_earlier("Login,Tool / bek,Wiki / bek2,Wiki / cy@,Wiki / di@,Wiki")
  expect before.texts(css(".queue-row .login")) == ["bek", "bek2"]
  before.click(css(".queue-row .login", text: "bek2"))
  before.click("Remove")
  answer(before, "Cy Oh · Wiki", "Remove")

  tab = follow(signed_file(before), "Login,Tool / bek,Wiki / cy,Wiki / di@,Wiki")
  expect queue(tab) == ["Cy Oh · Wiki Removal unclear", "Bo Ek · Wiki Clerk", "Di Fox · Wiki Clerk"]
  expect earlier_line(tab, "Cy Oh · Wiki") == [
    "In the Q3 2026 review, Cy Oh had cy@x.example, and Ann Lee chose to remove it on Mar 1, 2027.",
  ]
  expect tab.is_visible("Keep 2 ordinary")
  expect earlier_removals(tab) == [
    "Wiki cy@x.example Cy Oh Ann Lee 2027-03-01 Unclear",
    "Wiki bek2 Bo Ek Ann Lee 2027-03-01 Gone",
  ]
}

test "one person's guest account isn't taken for another's that was removed" {
  before = start_earlier("Name,Login,Tool / Bo Ek,guest,Wiki / Cy Oh,guest,Wiki")
  answer(before, "Bo Ek · Wiki", "Remove")
  tab = follow(signed_file(before), "Name,Login,Tool / Cy Oh,guest,Wiki")
  expect queue(tab) == ["Cy Oh · Wiki Peers lack it"]
  expect earlier_removals(tab) == ["Wiki guest Bo Ek Ann Lee 2027-03-01 Gone"]
}

test "keeping an account with any of the three findings needs a note, by button or by key" {
  set_time_limit(120s)
  tab = follow(
    four_removals(),
    "Login,Tool,Status / bo@,Wiki / cy@,Wiki,Suspended / di@,Wiki / di,Mail / bo@,Mail / cy@,Mail",
  )
  for kept, finding in ["Removal not done", "Removal unclear", "Only disabled"] {
    expect tab.texts(css(".reasons dt")) == [finding]
    for note in ["", "   ", "\u{a0}\u{200b}"] {
      tab.type("Note", note)
      tab.click("Keep")
      tab.press("k")
      expect progress(tab) == "{kept} kept · 0 to remove · {6 - kept} unreviewed"
    }

    tab.type("Note", "Needed after all")
    tab.click("Keep")
  }

  expect tab.has_text(css("body"), "This was to be removed, so keeping it needs a note.")
  expect progress(tab) == "3 kept · 0 to remove · 3 unreviewed"
}

test "a file that's been edited to keep one unseen, or to link to nothing, is refused" {
  set_time_limit(120s)
  tab = follow(four_removals(), five_accounts)
  answer(tab, "Bo Ek · Wiki", "Keep", note: "Needed after all")
  (honest, forged) = each(
    ("Needed after all", " "),
    (`"is_batch":false`, `"is_batch":true`),
    (`"matched":2`, `"matched":7`),
  )
  text = saved_file(tab)
  expect text.contains(honest)
  expect open_elsewhere(text.replace(honest, forged))
    .is_visible("That isn't a saved review, or it breaks the rules of one.")
}
