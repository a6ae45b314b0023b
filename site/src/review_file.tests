import test_tabs { css, open_tab }
import ./quarters { earlier_removals, follow }
import ./reading/sheets { Sheet }
import ./sample/sample
import ./steps {
  ask_to_close, close, open_busy_sample, open_elsewhere, paste, progress, question, saved_file,
  sign, start,
}

with test_tabs

test "another reviewer opens the file, says who she is, and gets her own queue" {
  tab = open_elsewhere(saved_file(open_busy_sample()))
  expect tab.is_visible("Who are you?") and not tab.is_visible("Keep")
  tab.click("I'm Ruth Abara")
  expect question(tab) == "Does Maya Okafor still need Stripe?"
  expect progress(tab) == "1 kept · 2 to remove · 74 unreviewed"
}

const first_version = `{"directory":{"as_of":"2027-03-01","people":[{"name":"Ann","email":"","job":"Clerk","standing":"employed","job_changes":[]},{"name":"Bo","email":"","job":"Clerk","standing":"employed","job_changes":[]}],"accounts":[{"holder":1,"tool":"Wiki","login":"bo","role":"","is_admin":false,"last_sign_in":{"on":"2026-01-01"}},{"holder":1,"tool":"Mail","login":"bo","role":"","is_admin":false,"last_sign_in":"unknown"}]},"lead":0,"entries":[{"passes":[],"verdict":{"choice":{"remove":null},"reviewer":0,"date":"2027-03-01","note":"","is_batch":false}},{"passes":[]}]}`

test "a review that the first version saved still opens, from a file or from the browser" {
  sent = open_elsewhere(first_version)
  sent.click("I'm Ann")
  kept = open_tab("/")
  kept.store(:local, "review", `{"reviewer":0,"review":` + first_version + `}`)
  kept.reload()
  for tab in [sent, kept] {
    expect progress(tab) == "0 kept · 1 to remove · 1 unreviewed"
    expect tab.texts(css(".account-card .details")) == ["Clerk · bo"]
  }
}

test "a review that the first version saved can be followed up" {
  signed = first_version.replace(`"lead":0`, `"lead":0,"signed":"2027-03-01"`)
  tab = follow(signed, "Login,Tool / bo,Wiki / bo,Mail", export_date: "2027-06-01")
  expect question(tab) == "Does Bo Ek still need Wiki?"
  expect earlier_removals(tab) == ["Wiki bo Bo Ann 2027-03-01 Still open"]
}

// Bo was removed while Cy's NON_ADMIN counted as staying, and a batch kept both movers' Mail.
const under_older_rules = `{"review":{"directory":{"as_of":"2027-03-01","people":[{"name":"Ann","email":"","job":"Support","standing":"employed","job_changes":[]},{"name":"Bo","email":"","job":"Clerk","standing":"employed","job_changes":[{"old_job":"Support","date":"2026-06-01"}]},{"name":"Cy","email":"","job":"Clerk","standing":"employed","job_changes":[{"old_job":"Support","date":"2026-06-01"}]}],"accounts":[{"holder":1,"tool":"Wiki","login":"Bo","role":"Admin","is_admin":true,"last_sign_in":"unknown"},{"holder":2,"tool":"Wiki","login":"Cy","role":"NON_ADMIN","is_admin":true,"last_sign_in":"unknown"},{"holder":1,"tool":"Mail","login":"Bo","role":"","is_admin":false,"last_sign_in":"unknown"},{"holder":2,"tool":"Mail","login":"Cy","role":"","is_admin":false,"last_sign_in":"unknown"},{"holder":0,"tool":"Mail","login":"Ann","role":"","is_admin":false,"last_sign_in":"unknown"}]},"lead":0,"entries":[{"passes":[],"verdict":{"choice":{"remove":null},"reviewer":0,"date":"2027-03-01","note":"","is_batch":false}},{"passes":[]},{"passes":[],"verdict":{"choice":"keep","reviewer":0,"date":"2027-03-01","note":"","is_batch":true}},{"passes":[],"verdict":{"choice":"keep","reviewer":0,"date":"2027-03-01","note":"","is_batch":true}},{"passes":[]}]},"reviewer":0}`

test "a saved review keeps the verdicts that today's rules wouldn't have led to" {
  tab = open_tab("/")
  tab.store(:local, "review", under_older_rules)
  tab.reload()
  expect progress(tab) == "2 kept · 1 to remove · 2 unreviewed"
  tab.click("Record")
  expect tab.texts(css("tbody tr")).has("Bo Mail Keep From an old job Ann Kept in a batch.")
}

// In the sample, Maya is person 0, Priya is 2 and Ruth is 8.
test "a file that's been edited to break a rule is refused" {
  set_time_limit(120s)
  (honest, forged) = each(
    (`"reviewer":0`, `"reviewer":2`),
    (`"remove":8`, `"remove":null`),
    (`"entries":[`, `"entries":[{},`),
    (`"holder":0`, `"holder":999`),
  )
  text = saved_file(open_busy_sample())
  expect text.contains(honest)
  tab = open_elsewhere(text.replace(honest, forged))
  expect tab.is_visible("That isn't a saved review, or it breaks the rules of one.")
}

test "closing asks first, and keeps the lists unless the review was signed" {
  tab = open_busy_sample()
  ask_to_close(tab)
  tab.click("Cancel")
  expect progress(tab) == "1 kept · 2 to remove · 74 unreviewed"

  close(tab)
  tab.click("Start the review")
  tab.click("None of these is me")
  expect progress(tab) == "0 kept · 0 to remove · 77 unreviewed"

  sign(tab)
  close(tab)
  expect tab.value("Staff list") == "" and tab.address() == "/"
}

test "the page says so if what it saved is damaged" {
  tab = open_busy_sample()
  tab.store(:local, "review", "rubbish")
  tab.reload()
  expect tab.is_visible("The review that was kept in this browser is damaged, and can't be opened.")
}

const two_clerks = "Name,Job\nAnn,Clerk\nBo,Clerk"

fn signed_sample() -> Text {
  tab = open_busy_sample()
  sign(tab)
  saved_file(tab)
}

test "looking at last quarter's signed review doesn't erase this quarter's lists" {
  open_tab("/", browser: "elsewhere").paste("Staff list", two_clerks)
  tab = open_elsewhere(signed_sample())
  tab.click("I'm not one of them")
  tab.click("Close it")
  expect tab.value("Staff list") == two_clerks
}

test "closing a signed review erases the lists only if they say nothing more than it does" {
  set_time_limit(120s)
  (changed, row) = each(
    (Sheet.staff, ""),
    (Sheet.staff, "Ann,,Clerk"),
    (Sheet.job_changes, "Mei Tan,Cook,Accountant,2026-01-01"),
    (Sheet.accounts, "half-written"),
    (Sheet.sign_ins, "maya,Slack,2026-12-31"),
  )
  texts = Sheet.all.map(sheet => sample.text_of(sheet) + if sheet == changed { row } else { "" })
  setup = open_tab("/", browser: "elsewhere")
  for at, sheet in Sheet.all { setup.paste(sheet.title, texts[at]) }

  tab = open_elsewhere(signed_sample())
  tab.click("I'm not one of them")
  tab.click("Close it")
  for at, sheet in Sheet.all {
    expect tab.value(sheet.title) == if row == "" { "" } else { texts[at] }
  }
}

test "a signed review's lists are erased, whether or not its version kept strangers' emails" {
  tab = paste("Login,Email,Tool / guest,g1@a.example,Wiki")
  start(tab)
  tab.click("None of these is me")
  sign(tab)
  (saved, field) = (tab.stored(:local, "review") else "", `,"stranger_email":"g1@a.example"`)
  expect saved.contains(field)
  tab.store(:local, "review", saved.replace(field, each(field, "")))
  tab.reload()
  close(tab)
  expect tab.value("Staff list") == ""
}
