// Splitting a pasted list into rows, whose cells are found by what their headings mean.
import csv
import unicode
import ./spelling { spelling_key }

pub type Column =
  | name
  | email
  | login
  | job
  | status
  | old_job
  | change_date
  | tool
  | role
  | admin
  | account_status
  | granted
  | sign_in

// Returns the headings that a column may have, with the best first.
fn headings(column: Column) -> List<Str> {
  match column {
    :name => ["name", "full name", "employee name", "display name", "person", "employee"]
    :email => ["email", "email address", "work email", "e mail", "user email"]
    :login => ["login", "logins", "username", "user name", "user", "account"]
    :job => ["job", "job title", "position", "title", "role"]
    :status => ["status", "employee status", "employment status"]
    :old_job => ["old job", "previous job", "old title", "previous title", "old role", "from"]
    :change_date => ["date", "effective date", "effective", "changed", "changed on"]
    :tool => ["tool", "application", "app", "software", "system", "service"]
    :role => [
      "role", "roles", "user role", "access", "access level", "level", "permission", "permissions",
    ]
    :admin => ["admin", "is admin", "administrator"]
    :account_status => ["status", "account status"]
    :granted => ["granted", "granted on", "date granted", "created", "created at", "since"]
    :sign_in => [
      "last sign in", "last sign in date", "last signed in", "last login", "last login date",
      "last active", "last seen",
    ]
  }
}

pub table Sheet | title: Str {
  staff         | "Staff list"
  job_changes   | "Job changes"
  accounts      | "Accounts"
  sign_ins      | "Last sign-ins"
}

// Besides these, each sheet needs a column that says who a row is about.
fn required_columns(sheet: Sheet) -> List<Column> {
  match sheet {
    :staff => [:name, :job]
    :job_changes => [:old_job, :change_date]
    :accounts => [:tool]
    :sign_ins => [:tool, :sign_in]
  }
}

fn optional_columns(sheet: Sheet) -> List<Column> {
  match sheet {
    :staff => [:status]
    :accounts => [:role, :admin, :account_status, :granted, :sign_in]
    :job_changes | :sign_ins => []
  }
}

// A sheet's rows have cells in these columns only.
fn usable_columns(sheet: Sheet) -> List<Column> {
  usable = required_columns(sheet) + optional_columns(sheet)
  Column.all.filter(column => identifying.has(column) or usable.has(column))
}

// The columns that can say who a row is about, with the surest first.
const identifying = [Column.email, :login, :name]

// Something to tell the person about one line of what they pasted.
pub data Remark { sheet: Sheet, line: Size, text: Text }

// A row has the `columns` of its list, but no entry in `cells` for an empty one.
pub data Row { sheet: Sheet, line: Size, columns: List<Column>, cells: Map<Column, Text> }

pub fn Row.cell(self, column: Column) -> Text { @cells.get(column) else "" }

pub fn Row.remark(self, text: Str) -> Remark { Remark { sheet: @sheet, line: @line, text } }

pub fn Row.identifiers(self) -> List<Text> {
  claim every text: Text {
    result.has(text)
      == (text != "" and (text == @cell(:email) or text == @cell(:login) or text == @cell(:name)))
  }

  identifying.map(column => @cell(column)).filter(text => text != "")
}

pub fn Row.check_identifiers(self) fails Remark {
  if @identifiers().is_empty() { fail @remark("This row doesn't say who it's about.") }
}

// What a row's account goes by, if the row says who it's about.
pub fn Row.login(self) -> Text { @cells.get(:login) else @identifiers()[0] }

// What a row's person goes by, if the row says who it's about.
pub fn Row.name(self) -> Text { @cells.get(:name) else @login() }

// Whether a row's login and email say which account it is. Beside a name, only an address does,
// since many people may have a login such as "Guest".
pub fn Row.has_sure_handle(self) -> Bool {
  @cell(:name) == "" or @cell(:email).has('@') or @cell(:login).has('@')
}

// A pasted list, with the position of each column that's used.
pub type Grid { sheet: Sheet, header: Line, body: List<Line>, columns: Map<Column, Size> }

// Returns none if the text is blank.
pub fn read_grid(sheet: Sheet, text: Str) -> Grid? fails Remark {
  var lines = split_lines(text) catch e {
    fail Remark { sheet, line: e.line, text: "This can't be read: {e.kind.message()}." }
  }

  if lines.is_empty() { return none }
  header = lines.remove(0)
  columns = find_columns(sheet, header.cells)
  Grid { sheet, header, body: lines, columns }
}

// Fails with a Remark unless every line fits the headings, so that no row is lost or misread.
pub fn Grid.rows(self) -> List<Row> fails Remark {
  claim if succeeds { result.size == @body.size }
  claim if succeeds {
    every at, line in @body {
      every column, position in @columns {
        result[at].cell(column) == (line.cells.get(position) else "")
      }
    }
  }

  if missing_column(@sheet, @columns) is some(column) {
    fail Remark {
      sheet: @sheet,
      line: @header.number,
      text: "The first row needs a column headed “{headings(column)[0]}”.",
    }
  }

  present = @columns.keys()
  var rows = List<Row>()
  for line in @body {
    if @fault_in(line) is some((number, text)) { fail Remark { sheet: @sheet, line: number, text } }
    rows.push(Row { sheet: @sheet, line: line.number, columns: present, cells: @cells_of(line) })
  }

  rows
}

// Returns what's wrong with a row, and the line to look at.
fn Grid.fault_in(self, line: Line) -> (Size, Text)? {
  var number = line.number
  text = if line.has_ditto {
    "A cell here is just a quote mark. If that's a ditto, write the cell out."
  } else if line.open_quotes.first_where(it => @columns.values().has(it.position)) is some(quote) {
    number = quote.line
    "A quote that opens here takes in the next line, and may hide rows. Close it, or put the cell on one line."
  } else if @repeats_headings(line) {
    "This is another row of headings. Make the rows below it fit the first one, and delete it."
  } else if line.cells.size > @header.cells.size {
    "This row has more cells than there are headings. Put quotes round a cell that has a comma."
  } else {
    return none
  }

  (number, text)
}

fn Grid.repeats_headings(self, line: Line) -> Bool {
  @columns.all((_, at) => line.cells.any(cell => cell.equals_no_case_ascii(@header.cells[at])))
}

fn Grid.cells_of(self, line: Line) -> Map<Column, Text> {
  claim every column, at in @columns {
    (result.get(column) else "") == (line.cells.get(at) else "")
  }

  var cells = Map<Column, Text>()
  for column, at in @columns {
    if line.cells.get(at) is some(cell) and cell != "" { cells[column] = cell }
  }

  cells
}

// Says which columns are ignored, what's assumed for want of others, and where a row may be hidden.
pub fn Grid.column_notes(self) -> List<Text> {
  var notes = List<Text>()
  unused = @unused_columns()
  if not unused.is_empty() { notes.push("Not used: {unused.join(", ")}.") }
  if @sheet == :staff and not @columns.has(:status) {
    notes.push("There's no status column, so everyone counts as current staff.")
  }

  if @sheet == :accounts and not @columns.has(:role) and not @columns.has(:admin) {
    notes.push("There's no role or admin column, so no administrator will be recognised.")
  }

  if not notes.is_empty() {
    usable = usable_columns(@sheet).map(column => "{headings(column)[0]}")
    notes.push("This list can use: {usable.join(", ")}.")
  }

  if @note_on_long_rows() is some(note) { notes.push(note) }
  notes
}

// A quote that was left open hides every row as far as the next one.
fn Grid.note_on_long_rows(self) -> Text? {
  first = try @body.first_where(line => line.runs_on)
  others = @body.count(line => line.runs_on) - 1
  rest = if others == 0 { "" } else { ", and in {others.with_noun("other place", "other places")}" }
  "Quotes make one row of several lines at line {first.number}{rest}."
}

// A column is given by its number too, unless its heading says which it is.
fn Grid.unused_columns(self) -> List<Text> {
  used = @columns.values()
  var unused = List<Text>()
  for at, heading in @header.cells {
    if used.has(at) { continue }
    if heading == "" {
      unused.push("column {at + 1} (no heading)")
    } else if @header.cells.count(other => other == heading) > 1 {
      unused.push("“{heading}” (column {at + 1})")
    } else {
      unused.push("“{heading}”")
    }
  }

  unused
}

// A line `runs_on` if quotes join it to the next.
data Line {
  number: Size,
  cells: List<Text>,
  runs_on: Bool,
  has_ditto: Bool,
  open_quotes: List<OpenQuote>,
}

// A cell that seems to have other rows in it, with its position in its row and its first line.
data OpenQuote { position: Size, line: Size }

// Leaves out blank lines, and the empty cells at the end of a line.
fn split_lines(text: Str) -> List<Line> {
  separator = separator_of(text)
  repaired =
    csv.repair(text, separator, csv.Leniency { quotes: :allow_stray, trim_around_quotes: true })
  var reader = csv.reader(repaired, separator), lines = List<Line>()
  while reader.next() {
    var cells = reader.row.map(cell => "{unicode.trim(cell)}")
    while cells.last() == "" { cells.pop() }
    runs_on = reader.row.any(cell => cell.has('\n'))
    has_ditto = reader.row.any(cell => is_ditto(cell, separator))
    if cells.is_empty() and not has_ditto { continue }
    open_quotes = find_open_quotes(reader.row, reader.line, separator)
    lines.push(Line { number: reader.line, cells, runs_on, has_ditto, open_quotes })
  }

  lines
}

// The guess may take the headings for a title, and go by the semicolons in a long "Logins" cell.
fn separator_of(text: Str) -> csv.Separator {
  (guess, heading_line) = (csv.guess_separator(text), text.trim().cut('\n').0)
  if heading_line.bytes.has(guess) { guess } else { csv.guess_separator(heading_line) }
}

fn find_open_quotes(cells: [Text], first_line: Size, separator: u8) -> List<OpenQuote> {
  var found = List<OpenQuote>(), line = first_line
  for position, cell in cells {
    if cell.bytes.has(separator) and (cell.has('\n') or cell.has('\r')) {
      found.push(OpenQuote { position, line })
    }

    line += cell.count("\n")
  }

  found
}

// Whether a cell is a lone curly quote, or all that lay between two cells that were each a plain
// one.
fn is_ditto(cell: Str, separator: u8) -> Bool {
  if cell.trim() is "“" | "”" { return true }
  ends = [cell.bytes.first_where(byte => byte != ' '), cell.bytes.last_where(byte => byte != ' ')]
  ends.all(end => end == separator or end is some('\r' | '\n'))
}

fn find_columns(sheet: Sheet, header: [Text]) -> Map<Column, Size> {
  plain = header.map(heading => spelling_key(heading.replace("_", " ").replace("-", " ")))
  var columns = Map<Column, Size>()
  for column in usable_columns(sheet) {
    if headings(column).filter_map(heading => plain.find_where(it => it == heading)).first()
        is some(at) {
      columns[column] = at
    }
  }

  // A column that's just headed "date" is a sign-in only in the list of sign-ins.
  if sheet == :sign_ins and plain.find("date") is some(at) {
    _ = columns.get_or_insert(:sign_in, at)
  }

  columns
}

fn missing_column(sheet: Sheet, columns: Map<Column, Size>) -> Column? {
  if not identifying.any(column => columns.has(column)) { return :name }
  required_columns(sheet).first_where(column => not columns.has(column))
}
