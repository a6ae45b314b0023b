fn read_rows(sheet: Sheet, text: Str) -> List<Row> { read_grid(sheet, text)?.rows() else [] }

fn notes_on(sheet: Sheet, text: Str) -> List<Text> {
  read_grid(sheet, text)?.column_notes() else []
}

test "columns are found by their headings, in any order and between any separator" {
  text =
    "Desk,Job_Title,FULL NAME\n\n4, Clerk ,Ann Lee\n,,\n5,,Bo".replace(",", each(",", "\t", ";"))
  rows = read_rows(:staff, text)
  expect rows.map(row => "{row.line} {row.cell(:name)}/{row.cell(:job)}")
    == ["3 Ann Lee/Clerk", "5 Bo/"]
}

test "the better of two headings is used" {
  expect read_rows(:staff, "Title,Name,Job title\nDr,Ann,Clerk")[0].cell(:job) == "Clerk"
}

test "a list with no headings is refused" {
  expect read_rows(:accounts, "Ann,Wiki") fails Remark {
    text: "The first row needs a column headed “name”.",
    ..,
  }

  expect read_rows(:accounts, "Name,Thing") fails Remark {
    text: "The first row needs a column headed “tool”.",
    ..,
  }
}

test "a row that can't be split cleanly is refused, by its line" {
  expect read_rows(:staff, "Name,Job\nAnn,Clerk\nLee, Bo,Clerk") fails Remark { line: 3, .. }
  expect read_rows(:staff, "Name,Job\n\"Ann,Clerk") fails Remark { line: 2, .. }
  expect read_rows(:staff, "Name,Job\n\"Lee, Bo\",Clerk")[0].cell(:name) == "Lee, Bo"
}

expect read_rows(:staff, " \n").is_empty()

test "the longer headings that exports have are understood" {
  (sheet, heading, column) = each(
    (Sheet.accounts, "Roles", Column.role),
    (Sheet.accounts, "User role", Column.role),
    (Sheet.accounts, "Last login date", Column.sign_in),
    (Sheet.sign_ins, "Last sign-in date", Column.sign_in),
    (Sheet.staff, "Employee status", Column.status),
  )
  expect read_rows(sheet, "Name,Job,Tool,{heading}\nAnn,Clerk,Wiki,it")[0].cell(column) == "it"
}

test "an unused column whose heading is blank or repeated is given by its number" {
  expect notes_on(:accounts, "Name,,Tool,Role,Role\nAnn,x,Wiki,Member,Admin")[0]
    == "Not used: column 2 (no heading), “Role” (column 5)."
}

test "either a role or an admin column is enough to recognise administrators" {
  expect notes_on(:accounts, "Name,Tool,{each("Role", "Admin")}").is_empty()
}

test "ditto marks are refused, since as a pair of quotes they'd swallow a row" {
  rows = each("Bo,Wiki,\"\nCy,Wiki,\"", "Bo,\",Member\nCy,\",Admin", "\",Mail\n\",Chat")
  text = "Name,Tool,Role\nAnn,Wiki,Admin\n{rows}".replace(",", each(",", "\t"))
  expect read_rows(:accounts, text.replace("\n", each("\n", "\r\n"))) fails Remark {
    line: 3,
    text: "A cell here is just a quote mark. If that's a ditto, write the cell out.",
    ..,
  }
}

test "ditto marks are refused after a space too, and side by side" {
  text = each(
    "Name, Tool, Role\nAnn, Wiki, Admin\nBo, Wiki, \"\nCy, Wiki, \"",
    "Name\tTool\tRole\tGranted\nAnn\tWiki\tAdmin\t2026-01-01\nBo\tMail\t\"\t\"",
  )
  expect read_rows(:accounts, text) fails Remark { line: 3, .. }
}

table Written  | text: Str      | is_ditto: Bool {
  word         | "Wiki"         | false
  spaced       | " Wiki "       | false
  quoted       | "\"Lee, Ann\"" | false
  ditto        | "\""           | true
  spaced_ditto | " \" "         | true
  curly_ditto  | "”"            | true
}

test "a list is refused just if it has a ditto mark, wherever that is" (
  rows: List<(Written, Written, Written)>,
) {
  separator = each(",", "\t", ";")
  lines = rows.map(row => [row.0.text, row.1.text, row.2.text].join(separator))
  text = ["Name", "Tool", "Role\n"].join(separator) + lines.join("\n")
  if rows.any(row => row.0.is_ditto or row.1.is_ditto or row.2.is_ditto) {
    expect read_rows(:accounts, text) fails Remark { .. }
  } else {
    expect read_rows(:accounts, text).size == rows.size
  }
}

test "a second export's headings aren't read as an account" {
  text = "Email,Tool,Role\nbo@x.example,Wiki,Admin\nEmail,Role,Tool\ncy@x.example,Admin,Mail"
  expect read_rows(:accounts, text) fails Remark { line: 3, .. }
}

test "a row is refused just if it repeats the headings, in any order and any case" {
  words = ["USER", "app", "Role", "Admin", "Bo"]
  row = [words[each(0..5)], words[each(0..5)], words[each(0..5)]]
  text = "User,App,Role,Desk\n\u{feff}{row.join(",")}"
  if words[..3].all(word => row.has(word)) {
    expect read_rows(:accounts, text) fails Remark { line: 2, .. }
  } else {
    expect read_rows(:accounts, text).size == 1
  }
}

test "a quoted cell may have line breaks, but they're pointed out, in case they hide a row" {
  text = "Name,Tool,Role\nAnn,Wiki,\"Power\nUser\"\nCy,Wiki\nDi,Wiki,\"Editor;\nOwner\""
  expect read_rows(:accounts, text).map(row => row.line) == [2, 4, 5]
  expect notes_on(:accounts, text)
    == ["Quotes make one row of several lines at line 2, and in 1 other place."]
  expect notes_on(:accounts, text.cut_text("\nCy").0)
    == ["Quotes make one row of several lines at line 2."]
}

test "a quote that hides a row in an unused column is only pointed out" {
  text = "Name,Tool,Role,Desk\nAnn,Wiki,User,\"4\nBo,Wiki,User,5\""
  expect read_rows(:accounts, text).size == 1
  expect notes_on(:accounts, text).last() == "Quotes make one row of several lines at line 2."
}

// Each | is the list's separator, and each / a line break.
table Quoted     | text: Str | has_both: Bool {
  word           | "a"       | false
  list           | "a|b"     | false
  lines          | "/a/b"    | false
  row            | "a/b|c"   | true
  break_first    | "/a|b"    | true
  separator_last | "a/b|"    | true
}

test "a used cell is refused, at its own line, just if it has a line break and the separator" (
  rows: List<(Quoted, Quoted, Quoted)>,
) {
  (separator, line_break) = (each(",", "\t", ";"), each("\n", "\r\n"))
  var text = "Name|Desk|Login|Job|Old job|Tool|Date", refused_at: Int? = none
  for (name, desk, login) in rows {
    text += "/"
    for (cell, is_used) in [(name, true), (desk, false), (login, true)] {
      if is_used and cell.has_both and refused_at is none { refused_at = text.count("/") + 1 }
      text += "\"{cell.text}\"|"
    }
  }

  pasted = text.replace("|", separator).replace("/", line_break)
  for sheet in Sheet.all {
    found = read_rows(sheet, pasted) catch problem {
      expect refused_at == Int(problem.line)
      continue
    }

    expect refused_at is none and found.size == rows.size
  }
}

test "an open quote is refused in a file whose lines end in a carriage return alone" {
  text = "Name,Tool,Role\rAnn,Wiki,\"Admin\rBo,Wiki,User\""
  expect read_rows(:accounts, text) fails Remark { line: 2, .. }
}

// Each heading has to be chosen over all that follow it, wherever it stands among them.
fn expect_headings(sheets: [Sheet], column: Column, best_first: Str) {
  known: List<Text> = best_first.split_text(", ").map(it => it.upper_ascii())
  for sheet in sheets {
    for at in 0..known.size {
      expect find_columns(sheet, known[at..]).get(column) == 0
      expect find_columns(sheet, known[at..].reversed()).get(column) == known.size - at - 1
    }
  }
}

test "every heading that README.md lists is understood, in the order that it gives" {
  expect_headings(
    Sheet.all,
    :name,
    "name, full name, employee name, display name, person, employee",
  )
  expect_headings(Sheet.all, :email, "email, email address, work email, e-mail, user email")
  expect_headings(Sheet.all, :login, "login, logins, username, user name, user, account")
  expect_headings([:staff], :job, "job, job title, position, title, role")
  expect_headings([:staff], :status, "status, employee status, employment status")
  expect_headings(
    [:job_changes],
    :old_job,
    "old job, previous job, old title, previous title, old role, from",
  )
  expect_headings(
    [:job_changes],
    :change_date,
    "date, effective date, effective, changed, changed on",
  )
  expect_headings(
    [:accounts, :sign_ins],
    :tool,
    "tool, application, app, software, system, service",
  )
  expect_headings(
    [:accounts],
    :role,
    "role, roles, user role, access, access level, level, permission, permissions",
  )
  expect_headings([:accounts], :admin, "admin, is admin, administrator")
  expect_headings([:accounts], :account_status, "status, account status")
  expect_headings(
    [:accounts],
    :granted,
    "granted, granted on, date granted, created, created at, since",
  )
  expect_headings(
    [:accounts, :sign_ins],
    :sign_in,
    "last sign-in, last sign-in date, last signed in, last login, last login date, last active, last seen",
  )
  expect_headings([:sign_ins], :sign_in, "last seen, date")
}
