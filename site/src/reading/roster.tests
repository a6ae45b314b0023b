// The claims take the staff list as it was read, and share `alias` with the code. This starts from
// pasted text, and from a table of who is meant that was written by hand.
import ../company { lists_of }
import ../rules/fixtures { today }
import ./lists { Reading, read_lists }

const staff = """
  Name,Email,Job,Logins,Status
  Sam Park,sam@x.example,Clerk,"sp1, root"
  Sam Lee,slee@x.example,Clerk,root;sl2; sam.lee@old.example
  Sam Lee,lee@x.example,Cook,,left
  """

type Colleague = park | lee | leaver

table Cell       | text: Str {
  blank          | ""
  park           | "PARK,  Sam"
  parks_mailbox  | "Sam"
  parks_login    | "sp1"
  parks_email    | "Sam@X.example"
  lees_mailbox   | "slee"
  lees_login     | "SL2"
  lees_old_email | "sam.lee@old.example"
  leavers_email  | "lee@x.example"
  shared_login   | "root"
  shared_name    | "Sam\u{a0}Lee"
  outside_email  | "sam@home.example"
  near_miss      | "sam.park"
}

table meant_by(cell: Cell) -> List<Colleague> {
  :park or :parks_mailbox or :parks_login or :parks_email => [:park]
  :lees_mailbox or :lees_login or :lees_old_email => [:lee]
  :leavers_email                                  => [:leaver]
  :shared_login                                   => [:park, :lee]
  :shared_name                                    => [:lee, :leaver]
  :blank or :outside_email or :near_miss          => []
}

data PastedRow { email: Cell, login: Cell, name: Cell }

type Fate = held_by(Colleague) | stranger | refused

fn fate_of(row: PastedRow) -> Fate {
  cells = [row.email, row.login, row.name]
  if cells.all(cell => cell == :blank) { return :refused }
  telling = cells.filter(cell => not meant_by(cell).is_empty())
  if telling.is_empty() { return :stranger }
  if [row.email, row.login].all(cell => cell.text.has('@') and telling.has(cell))
      and meant_by(row.email) != meant_by(row.login) {
    return :refused
  }

  surest = telling.first_where(cell => meant_by(cell).size == 1) else return :refused
  person = meant_by(surest)[0]
  is_clear = surest.text.has('@') or telling.all(cell => meant_by(cell).has(person))
  if is_clear { :held_by(person) } else { :refused }
}

// Each row has a tool of its own.
fn read_rows(rows: [PastedRow]) -> Reading {
  var accounts = "Tool\tName\tLogin\tEmail"
  for at, row in rows {
    accounts += "\n{at}\t{row.name.text}\t{row.login.text}\t{row.email.text}"
  }

  read_lists(lists_of(staff: staff, accounts: accounts), today)
}

fn read_fates(rows: [PastedRow]) -> List<Fate> {
  reading = read_rows(rows)
  expect reading.directory.accounts.size + reading.problems.size == rows.size
  var fates = List.filled(rows.size, Fate.refused)
  for account in reading.directory.accounts {
    at = account.tool.to_int() else panic("each tool is a number")
    fates[at] = if Colleague.all.get(Int(account.holder)) is some(it) {
      :held_by(it)
    } else {
      :stranger
    }
  }

  fates
}

test "any one row goes to the person whom it means" {
  for email in Cell.all {
    for login in Cell.all {
      for name in Cell.all {
        row = PastedRow { email, login, name }
        expect (row, read_fates([row])[0]) == (row, fate_of(row))
      }
    }
  }
}

test "whose an account is doesn't depend on the rows around it" (rows: List<PastedRow>) {
  expect read_fates(rows) == rows.map(fate_of)
}

// Nothing but the start of an email says whose it is, and either the row or a name says otherwise.
fn is_doubtful(row: PastedRow) -> Bool {
  cells = [row.email, row.login, row.name].filter(cell => cell != :blank)
  cells.all(cell => meant_by(cell).is_empty() or cell is :parks_mailbox | :lees_mailbox)
    and not cells.all(cell => cell == :lees_mailbox)
}

table known_as(colleague: Colleague) -> Str {
  :park   => "Sam Park"
  :lee    => "Sam Lee (slee@x.example)"
  :leaver => "Sam Lee (lee@x.example)"
}

// Returns the colleagues meant by those of a row's cells that don't mean its holder.
fn overruled(row: PastedRow) -> List<Colleague> {
  :held_by(holder) = fate_of(row) else return []
  [row.email, row.login, row.name].map(meant_by).filter(it => not it.has(holder)).flat_map(it => it)
}

test "a row gets a notice just if its holder is a stranger, in doubt or at odds with a cell" {
  for email in Cell.all {
    for login in Cell.all {
      for name in Cell.all {
        row = PastedRow { email, login, name }
        if fate_of(row) == :refused { continue }
        notices = read_rows([row]).notices.filter(it => it.sheet == :accounts)
        expect (row, notices.is_empty())
          == (row, not is_doubtful(row) and overruled(row).is_empty())
        if fate_of(row) is :held_by(holder) {
          for other in overruled(row) {
            expect [holder, other].all(person => notices[0].text.contains(known_as(person)))
          }
        }
      }
    }
  }
}

table Name | text: Str  | person: Int {
  ann      | "Ann Lee"  | 0
  turned   | "LEE, ann" | 0
  bo       | "Bo Ek"    | 1
  short    | "Ann"      | 2
}

test "each name that's listed more than once has one notice, with just its addresses" (
  listed: List<(Name, Bool)>,
) {
  var people = "Name\tEmail\tJob\tStatus"
  for at, (name, has_left) in listed {
    people += "\n{name.text}\tp{at}@x\tClerk\t{if has_left { "left" } else { "" }}"
  }

  reading = read_lists(lists_of(staff: people), today)
  places = List.filled_by(listed.size, at => at)
  repeats = [0, 1, 2]
    .map(person => places.filter(at => listed[at].0.person == person))
    .filter(rows => rows.size > 1)
  given = reading.notices.map(notice => places.filter(at => notice.text.contains("p{at}@x")))
  expect reading.problems.is_empty() and given.sorted() == repeats.sorted()
}

// Some of these are parts of others.
table Login | text: Str {
  short     | "bek"
  first     | "bobby"
  last      | "Ek"
  spaced    | "Bobby Ek"
  copied    | "bek\u{a0} 2"
  dotted    | "bobby.ek"
  slashed   | "corp/bek"
  barred    | "ek|bobby"
  address   | "bobby@old.example"
}

table Gap        | text: Str {
  comma          | ","
  semicolon      | " ; "
  doubled        | ";,"
  line_feed      | "\n"
  line_end       | "\r\n"
  old_line_end   | "\r"
  soft_break     | "\u{b}"
  line_separator | "\u{2028}"
}

test "a person has just the logins that were written in their cell" (cell: List<(Login, Gap)>) {
  written = cell.map(((login, gap)) => "{login.text}{gap.text}").join("")
  lists = lists_of(
    staff: "Name\tLogins\tJob\nBo\t\"-;{written}\"\tClerk",
    accounts: "Login,Tool" + Login.all.map(it => "\n{it.text},Wiki").join(""),
  )
  accounts = read_lists(lists, today).directory.accounts
  expect accounts.filter(it => Int(it.holder) == 0).map(it => it.login)
    == Login.all.filter(login => cell.any(it => it.0 == login)).map(it => "{it.text}")
}

test "semicolons in a cell of several lines aren't taken for the list's separator" {
  people = "Name|Logins|Job\nBo|\"a;b\nc;d\ne;f\"|Clerk".replace("|", each("\t", ","))
  reading = read_lists(lists_of(staff: people, accounts: "Login,Tool\nd,Wiki"), today)
  expect reading.problems.is_empty() and reading.strangers.is_empty()
}
