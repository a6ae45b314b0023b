// No column is ignored unless its box says so.
import test_tabs { css, open_tab }
import ../company { lists_of }
import ../reading/lists { Reading, read_lists }

// Headings of every kind, with a cell for each: one list's, several lists', rivals and nobody's.
table Heading | words: Str  | cell: Str {
  person      | "Name"      | "x"
  email       | "Email"     | "y@x"
  login       | "Login"     | "z"
  user        | "User"      | "z"
  job         | "Job"       | "Cook"
  status      | "Status"    | "left"
  old_job     | "Old job"   | "Cook"
  date        | "Date"      | "2026-01-01"
  tool        | "Tool"      | "Wiki"
  role        | "Role"      | "Editor"
  level       | "Level"     | "Editor"
  admin       | "Admin"     | "yes"
  granted     | "Granted"   | "2026-01-01"
  last_seen   | "Last seen" | "2026-01-01"
  desk        | "Desk"      | "4"
}

table least_headings(sheet: Sheet) -> List<Heading> {
  :staff       => [:person, :role]
  :job_changes => [:person, :old_job, :date]
  :accounts    => [:user, :tool]
  :sign_ins    => [:user, :tool, :date]
}

fn cells_of(headings: [Heading]) -> List<Text> { headings.map(it => "{it.cell}") }

fn list_of(headings: [Heading], cells: [Text]) -> Text {
  "{headings.map(it => it.words).join(",")}\n{cells.join(",")}"
}

// Reads a list beside others in which its people and logins matter.
fn read_with(sheet: Sheet, text: Str) -> Reading {
  login = if sheet == :staff { "z" } else { "Ann" }
  var lists = lists_of(staff: "Name,Job\nAnn,Clerk", accounts: "Login,Tool\n{login},Wiki")
  lists.texts[sheet] = text
  read_lists(lists, sample.export_date)
}

// A column is ignored if neither emptying its cell nor writing a name there changes what's read.
fn is_ignored(sheet: Sheet, headings: [Heading], at: Size) -> Bool {
  var cells = cells_of(headings)
  before = read_with(sheet, list_of(headings, cells))
  for other in ["", "Ann"] {
    cells[at] = other
    if read_with(sheet, list_of(headings, cells)) != before { return false }
  }

  true
}

fn expect_ignored_columns_named(sheet: Sheet, headings: [Heading], notes: [Text]) {
  var ignored = List<Text>()
  for at, heading in headings {
    if is_ignored(sheet, headings, at) { ignored.push(heading.words) }
  }

  expect notes.join(" ").split_text("“")[1..].map(part => "{part.cut_text("”").0}") == ignored
}

test "of all kinds of column, each box names just those that it ignores" with test_tabs {
  tab = open_tab("/")
  for sheet in Sheet.all {
    headings = least_headings(sheet) + Heading.all
    tab.paste(sheet.title, list_of(headings, cells_of(headings)))
    expect_ignored_columns_named(sheet, headings, tab.texts(css("#box-{sheet.name} .column-notes")))
  }
}

type FewHeadings = List<Heading> where it.size <= 8

test "of any columns, the notes name just those that are ignored" (more: FewHeadings) {
  for sheet in Sheet.all {
    headings = more + least_headings(sheet)
    reading = read_with(sheet, list_of(headings, cells_of(headings)))
    expect_ignored_columns_named(sheet, headings, reading.column_notes[sheet])
  }
}
