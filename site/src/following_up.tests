import test_tabs { BrowserTab, css }
import ./quarters {
  add_earlier, answer, clerks, five_accounts, follow, four_removals, signed_file, start_earlier,
}
import ./steps { pass_to, pick, progress }

with test_tabs

fn earlier_line(tab: BrowserTab, account: Str) -> List<Text> {
  pick(tab, account)
  tab.texts(css(".account-card .earlier"))
}

test "a matched account's card and pass request give the earlier verdict, but it gets none now" {
  before = start_earlier("Email,Tool / bo@,Wiki / cy@,Wiki / di@,Wiki / bo@,Mail")
  answer(before, "Bo Ek · Wiki", "Keep", note: "Writes the manual")
  pick(before, "Di Fox · Wiki")
  pass_to(before, "Bo Ek")
  before.click("Keep 1 ordinary")
  before.click("Keep them")

  tab = follow(signed_file(before), "Email,Tool / bo@,Wiki / cy@,Wiki / di@,Wiki / cy@,Mail")
  expect progress(tab) == "0 kept · 0 to remove · 4 unreviewed"
  expect earlier_line(tab, "Cy Oh · Mail") == []
  lines = [
    ("Bo Ek · Wiki", "In the Q3 2026 review, Ann Lee kept it on Mar 1, 2027. “Writes the manual”"),
    ("Cy Oh · Wiki", "In the Q3 2026 review, Ann Lee kept it in a batch on Mar 1, 2027."),
    ("Di Fox · Wiki", "In the Q3 2026 review, it was left unreviewed."),
  ]
  for (account, line) in lines {
    expect earlier_line(tab, account) == [line]
    pass_to(tab, if account == "Bo Ek · Wiki" { "Cy Oh" } else { "Bo Ek" })
  }

  tab.click("Handovers")
  for (_, line) in lines { expect tab.texts(css(".letter")).join("").count(line) == 1 }
}
