import ../company { clerks, lists_of, spell_out }
import ../rules/directory { Account }
import ../rules/fixtures { today }
import ./lists { Reading, read_lists }

// Returns the position of the account that a sign-in counts for. Each row is "name,login,email".
fn counts_for(accounts: [Str], sign_in: Str) -> Int? {
  reading = read_lists(
    lists_of(
      staff: spell_out(clerks.replace("bek2", "bek2; bo@old.example")),
      accounts: spell_out("Name,Login,Email,Tool / {accounts.join(",Wiki / ")},Wiki"),
      sign_ins: spell_out("Name,Login,Email,Tool,Date / {sign_in},Wiki,never"),
    ),
    today,
  )
  expect reading.problems.is_empty() and reading.directory.accounts.size == accounts.size
  reading.directory.accounts.find_where(account => account.last_sign_in == :unused)
}

// Each branch of each rule decides at least one of these.
test counts_for {
  // 1. Just one account has its login.
  [",bek,"], "Zed,bek,"                                   => 0
  [",bek,bo@"], ",bek,bo@home.example"                    => none
  [",bek,"], "Cy Oh,bek,"                                 => none
  [",bek,", "Pat,pat,"], "Pat,bek,"                       => none

  // 2. The very same cells.
  ["Bo Ek,guest,", "Bo Ek,guest,bo@"], "Bo Ek,guest,"     => 0

  // 3. Its email.
  ["Pat,guest,pat@", "Kim,guest,kim@"], "Kim,guest,pat@"  => 0
  [",bek,bo@", ",bek2,bo@home.example"], "Cy Oh,,bo@home.example" => 1

  // 4. That person's accounts.
  ["Bo Ek,guest,", "Cy Oh,guest,", ",guest,di@"], "Cy Oh,guest,cy@" => 1
  [",guest,bo@old.example", "Bo Ek,guest,"], ",guest,bo@" => 1
  [",bek,bo@", ",bek,cy@"], ",bek,"                       => none
  [",bek,"], "Bo Ek,,"                                    => 0
  [",bek,", "Pat,pat,"], "Pat,,bo@"                       => none
  [",bek,bo@", "Bo Ek,,"], "Bo Ek,bo@,"                   => 0

  // 5. Ties.
  [",bek,n/a", ",bek2,"], "Bo Ek,bo,n/a"                  => 0
  ["Bo Ek,n/a,", ",bek2,"], "Bo Ek,,n/a"                  => 0
  [",bek,bo@", ",,bo@"], ",bo,bo@"                        => 1
  [",bek,", "Bo Ek,,"], "Bo Ek,bo,"                       => 1
  [",bek,", ",bek2,"], "Bo Ek,,"                          => none

  // 6. An account that wasn't pasted.
  [",bek,bo@home.example"], ",,bo@"                       => none
  [",bek,n/a"], ",bo,bo@"                                 => none
  [",bek,"], ",bek2,"                                     => none
  [",,bo@old.example"], ",bek,bo@old.example"             => 0
  [",bek,bo@old.example", ",bek2,bo@old.example"], "bek,,bo@old.example" => 0
}

// The rest tries any sign-in against any few accounts, and works out from the pasted cells what to
// expect.
const staff = "Name,Email,Job,Logins\nBo Ek,bo@x.example,Clerk,bek\nCy Oh,cy@x.example,Clerk"

// `colleague` is the place on the staff list of whoever goes by the cell.
table Cell | text: Str         | colleague: Int? {
  blank    | ""                | none
  bo       | "Bo Ek"           | 0
  cy       | "Cy Oh"           | 1
  pat      | "Pat"             | none
  bek      | "bek"             | 0
  root     | "root"            | none
  boek77   | "boek77"          | none
  bos      | "bo@x.example"    | 0
  cys      | "cy@x.example"    | 1
  home     | "bo@home.example" | none
}

const names = [Cell.blank, :bo, :cy, :pat]
const logins = [Cell.blank, :bek, :root, :boek77, :bos, :home]
const emails = [Cell.blank, :bos, :cys, :home]

data Cells { name: Cell, login: Cell, email: Cell }

fn Cells.given(self) -> List<Cell> { [@name, @login, @email].filter(cell => cell != :blank) }
fn Cells.text(self) -> Text { "{@name.text},{@login.text},{@email.text}" }

const all_cells: List<Cells> = names
  .flat_map(name => logins.flat_map(login => emails.map(email => Cells { name, login, email })))
  .filter(cells => not cells.given().is_empty())

// An account's row, which is for the sign-in's tool or for another.
data Pasted { name: Size, login: Size, email: Size, is_elsewhere: Bool }
  where name < names.size and login < logins.size and email < emails.size

fn Pasted.cells(self) -> Cells {
  Cells { name: names[@name], login: logins[@login], email: emails[@email] }
}

// A row's role is its position, so an account's roles say which rows it was made from.
fn read(rows: [Pasted], sign_in: Cells) -> Reading {
  var accounts = "Name,Login,Email,Tool,Role"
  for at, row in rows {
    tool = if row.is_elsewhere { "Mail" } else { "Wiki" }
    accounts += "\n{row.cells().text()},{tool},{at}"
  }

  sign_ins = "Name,Login,Email,Tool,Date\n{sign_in.text()},Wiki,2026-12-30"
  read_lists(lists_of(staff: staff, accounts: accounts, sign_ins: sign_ins), today)
}

fn rows_of(account: Account, rows: [Pasted]) -> List<Cells> {
  account.role.split_text(", ").map(at => rows[at.to_int() else panic("it's a position")].cells())
}

fn is_someone_elses(cell: Cell, own: Account, accounts: [Account], rows: [Pasted]) -> Bool {
  if cell.colleague is some(colleague) { return colleague != Int(own.holder) }
  bearers = accounts.filter(it => rows_of(it, rows).any(row => row.given().has(cell)))
  not bearers.is_empty() and bearers.all(it => it.holder != own.holder)
}

fn expect_right_account(rows: [Pasted], sign_in: Cells) {
  reading = read(rows, sign_in)
  accounts = reading.directory.accounts
  used = accounts.filter(it => it.last_sign_in != :unknown)
  (problems, notices) = (
    reading.problems.count(it => it.sheet == :sign_ins),
    reading.notices.count(it => it.sheet == :sign_ins),
  )
  expect used.size + problems + notices == 1

  wiki = accounts.filter(it => it.tool == "Wiki")
  with_login =
    wiki.filter(it => sign_in.login != :blank and rows_of(it, rows)[0].login == sign_in.login)
  if with_login is [only] {
    email = rows_of(only, rows)[0].email
    is_ignored = (email != :blank and sign_in.email != :blank and email != sign_in.email)
      or [sign_in.email, sign_in.name].any(cell => is_someone_elses(cell, only, accounts, rows))
    expect (sign_in, problems, used.size) == (sign_in, 0, if is_ignored { 0 } else { 1 })
  }

  // The harm: the sign-in was to one account, and another looks used.
  addresses = sign_in.given().filter(cell => cell.text.has('@'))
  with_address = wiki.filter(it => rows_of(it, rows)[0].given().any(cell => addresses.has(cell)))
  possible = [with_login, with_address, wiki].first_where(it => not it.is_empty()) else []
  expect (sign_in, used.filter(it => not possible.has(it))) == (sign_in, [])
}

type FewRows = List<Pasted> where it.size <= 4

test "a sign-in counts for the account with its login, and never makes another look used" (
  rows: FewRows,
) {
  set_time_limit(120s)
  for sign_in in all_cells { expect_right_account(rows, sign_in) }
}
