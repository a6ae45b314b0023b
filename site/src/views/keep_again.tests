import test_tabs { BrowserTab, css, open_tab }
import ../company { clerks }
import ../quarters { follow, start_earlier }
import ../steps { answer, hold, keep_the_rest, pass_to, progress, queue, review_as, signed_file }

with test_tabs

const staff = "{clerks} / Ed Ray,ed@,Designer"
const before = "Email,Tool,Role / ed@,Figma,Member / ed@,Mail,Member / ed@,Wiki,Member / ed@,Bank,Admin / bo@,Figma,Member"
const now = before.replace("Wiki,Member", "Wiki,Editor")

fn first_file() -> Text {
  tab = start_earlier(before, staff: staff)
  answer(tab, "Bo Ek · Figma", "Keep", note: "Does the newsletter")
  keep_the_rest(tab)
  signed_file(tab)
}

fn second_review() -> BrowserTab { follow(first_file(), now, staff: staff) }

fn offered(tab: BrowserTab) -> List<Text> {
  tab.click(css("button.batch"))
  tab.texts(css(".keep-again tbody tr[aria-rowindex]"))
}

const eds_two: List<Text> = [
  "Ed Ray · Figma ed@x.example No peers",
  "Ed Ray · Mail ed@x.example No peers",
]

test "unchanged exceptions are kept again in one step that can be undone, but not twice running" {
  set_time_limit(120s)
  tab = second_review()
  waiting = queue(tab)
  expect waiting.size == 5 and waiting[0] == "Bo Ek · Figma Peers lack it"
  expect offered(tab)
    == ["Bo Ek · Figma bo@x.example Peers lack it Ann Lee: “Does the newsletter”"] + eds_two
  expect progress(tab) == "0 kept · 0 to remove · 5 unreviewed"
  tab.click("Keep them again")
  expect progress(tab) == "3 kept · 0 to remove · 2 unreviewed"
  tab.click("Undo")
  expect queue(tab) == waiting

  tab.click("Keep again · 3")
  tab.click("Keep them again")
  keep_the_rest(tab)
  file = signed_file(tab)
  expect tab.texts(css("tbody tr"))[..5] == [
    "Ed Ray Bank Keep No peers Ann Lee",
    "Bo Ek Figma Keep Peers lack it Ann Lee Kept again in a batch.",
    "Ed Ray Figma Keep No peers Ann Lee Kept again in a batch.",
    "Ed Ray Mail Keep No peers Ann Lee Kept again in a batch.",
    "Ed Ray Wiki Keep No peers Ann Lee",
  ]

  third = follow(file, now, staff: staff, export_date: "2027-02-28", browser: "next quarter")
  expect third.texts(css(".earlier"))
    == ["In the Q4 2026 review, Ann Lee kept it again in a batch on Mar 1, 2027."]
  expect offered(third) == ["Ed Ray · Wiki ed@x.example No peers"]
  third.click("Cancel")

  // Only one quarter is carried.
  expect file.contains("newsletter") and not signed_file(third).contains("newsletter")
}

test "an account that has gone idle isn't offered, and nor is one whose holder has a new job" {
  set_time_limit(120s)
  job = each("Designer", "Senior Designer")
  tab = follow(
    first_file(),
    now,
    staff: staff.replace("Designer", job),
    sign_ins: "Email,Tool,Date / bo@,Figma,2026-09-01 / ed@,Figma,2026-12-30",
  )
  expect queue(tab)[0] == "Bo Ek · Figma Peers lack it · Idle 121 days"
  if job == "Designer" {
    expect offered(tab) == eds_two
  } else {
    expect tab.count(css(".batch")) == 0
  }
}

test "no key answers the question that it asked, or the card behind it" {
  set_time_limit(120s)
  tab = second_review()
  hold(tab, each("enter", "space"), "Keep again · 3")
  expect tab.is_visible("Keep 3 accounts again?")
  for key in ["k", "r"] { tab.press(key) }
  expect progress(tab) == "0 kept · 0 to remove · 5 unreviewed"
}

test "a yes keeps only what was shown and is still waiting, with any half-written note" {
  set_time_limit(120s)
  tab = second_review()
  other = open_tab("/")
  answer(other, "Ed Ray · Figma", "Keep")
  tab.type("Note", "Still does")
  tab.click("Keep again · 2")
  other.click("Undo")
  answer(other, "Ed Ray · Mail", "Remove")

  tab.click("Keep them again")
  expect progress(tab) == "1 kept · 1 to remove · 3 unreviewed"
  tab.click("Record")
  expect tab.is_visible("Kept again in a batch. Reason: “Still does”")
}

test "the question goes if another tab changes the reviewer" {
  set_time_limit(120s)
  tab = second_review()
  pass_to(tab, "Cy Oh")
  tab.click("Keep again · 2")
  review_as(open_tab("/"), "Cy Oh")
  expect not tab.is_visible("Keep them again") and tab.is_visible("Keep again · 1")
}
