import ../company { lists_of }
import ../rules/directory { SignIn }
import ../rules/fixtures { today }
import ../wording { login_of }

const two_clerks =
  "Name,Email,Job,Logins\nAnn Lee,ann@x.example,Clerk,al1; ann-root\nBo Ek,bo@x.example,CLERK"

fn read(
  staff: Str = two_clerks,
  changes: Str = "",
  accounts: Str = "",
  sign_ins: Str = "",
) -> Reading {
  read_lists(
    lists_of(staff: staff, changes: changes, accounts: accounts, sign_ins: sign_ins),
    today,
  )
}

fn lines(remarks: [Remark]) -> List<Text> { remarks.map(remark => "{remark.line}: {remark.text}") }

test "a person is known by their name, address, mailbox and logins, in any case" {
  name = each("ann  LEE", "\"Lee, Ann\"", "Ann@X.example", "ann", "AL1", "ann-root")
  reading = read(accounts: "User,Tool\n{name},Wiki")
  expect reading.directory.accounts.map(account => Int(account.holder)) == [0]
  expect reading.notices.is_empty() and reading.problems.is_empty()
}

test "a colleague's account isn't a stranger's for a character that can't be seen" {
  name = each("ann@x.example\u{200b}", "Ann O\u{2019}Neil", "al2")
  staff = "Name,Email,Job,Logins\nAnn O'Neil,ann@x.example,Clerk,al1;\u{a0}al2"
  expect holders(read(staff: staff, accounts: "User,Tool\n{name},Wiki")) == [0]
}

test "jobs and tools take their first spelling" {
  directory = read(accounts: "User,Tool\nann,Wiki\nbo,WIKI").directory
  expect directory.people.map(person => person.job) == ["Clerk", "Clerk"]
  expect directory.accounts.map(account => account.tool) == ["Wiki", "Wiki"]
}

test "someone who's listed twice is refused, since they'd be their own peer" {
  again = each("Ann Lee,,Clerk", "A. Lee,ANN@x.example,Clerk", "Ann Lee,ann@x.example,Cook")
  reading = read(staff: "{two_clerks}\n{again}")
  expect reading.problems.map(problem => problem.line) == [4] and reading.directory.people.size == 2
}

test "a placeholder isn't taken for a colleague's email" {
  reading = read(
    staff: "{two_clerks}\nCy Oh,-,Clerk",
    accounts: "Name,Email,Tool\nCy Oh,-,Wiki\nbot,-,Wiki",
  )
  expect reading.directory.accounts.size == 2
  expect lines(reading.problems)
    == ["4: “-” isn't an email. If there's none, leave the cell empty."]
}

test "namesakes have to be told apart by email" {
  reading = read(
    staff: "{two_clerks}\nAnn Lee,ann2@x.example,Cook",
    accounts: "Name,Email,Tool\nAnn Lee,,Wiki\nAnn Lee,ann2@x.example,Wiki",
  )
  expect lines(reading.problems)
    == ["2: More than one person goes by “Ann Lee”. Use their email here."]
  expect reading.directory.accounts.map(account => Int(account.holder)) == [2]
}

test "a stranger's accounts are kept, under one holder" {
  reading = read(accounts: "User,Tool\nbot,Wiki\nBOT,Mail")
  expect reading.directory.accounts.map(account => Int(account.holder)) == [2, 2]
  expect reading.directory.people[2].standing == :unlisted and reading.notices.size == 1
}

test "two outsiders who share a login or a placeholder each have an account, in their own name" {
  (heading, cell) = each(("Account", "Production"), ("Email", "n/a"))
  tool = each("Wiki", "Mail")
  found = read(accounts: "Name,{heading},Tool\nPat,{cell},Wiki\nKim,{cell},{tool}").directory
  expect found.account_ids().map(id => found.holder(id).name) == ["Pat", "Kim"]
}

test "each of an outsider's addresses is pointed out, once" {
  reading = read(
    accounts: "Name,Email,Tool\nAL,al@a.example,Wiki\nAL,ann@b.example,Wiki\nal,al@a.example,Mail"
  )
  expect lines(reading.notices).map(line => "{line.cut_text(" isn't on the staff list").0}")
    == ["2: AL (al@a.example)", "3: AL (ann@b.example)"]
}

test "outsiders who share a login each get their own sign-ins" {
  reading = read(
    accounts: "Name,Login,Tool\nPat,guest,Wiki\nKim,guest,Wiki\nJo,guest,Mail",
    sign_ins: "Name,Login,Tool,Date\nKim,guest,Wiki,never\nZed,guest,Wiki,never\n,guest,Mail,never",
  )
  expect reading.directory.accounts.map(it => it.last_sign_in) == [SignIn.unknown, :unused, :unused]
}

fn holders(reading: Reading) -> List<Int> { reading.directory.accounts.map(it => Int(it.holder)) }

test "a row that names a colleague is theirs, though an earlier row gave its email to a stranger" {
  rows = "Email,Login,Tool\nann@home.example,,Mail\nann@home.example,al1,Wiki"
  expect holders(read(accounts: rows)) == [2, 0]
}

test "two colleagues' accounts aren't folded into that of a stranger who has their login" {
  rows = "Name,Login,Tool\n,admin,Mail\nAnn Lee,admin,Wiki\nBo Ek,admin,Wiki"
  expect holders(read(accounts: rows)) == [2, 0, 1]
}

test "a stranger's email doesn't settle which of two namesakes a row means" {
  reading = read(
    staff: "{two_clerks}\nAnn Lee,ann2@x.example,Cook",
    accounts: "Name,Email,Tool\n,ann@home.example,Mail\nAnn Lee,ann@home.example,Wiki",
  )
  expect lines(reading.problems)
    == ["3: More than one person goes by “Ann Lee”. Use their email here."]
}

const two_sams = "Name,Email,Job,Logins\nSam Park,sam@x.example,Clerk\nSam Lee,slee@x.example,Clerk"

test "a row whose login and name are two colleagues' is refused, until it's clear whose it is" {
  rows = "Name,Login,Tool,Email\nSam Lee,sam,Wiki"
  expect lines(read(staff: two_sams, accounts: rows).problems)
    == ["2: “sam” and “Sam Lee” are different people on the staff list. Use their email here."]
  expect holders(read(staff: two_sams, accounts: "{rows},slee@x.example")) == [1]
  expect holders(read(staff: "{two_sams},sam", accounts: rows)) == [1]
}

test "a login that's only the start of a colleague's email is pointed out, if it's in doubt" {
  (row, who) =
    each((",sam,", "sam"), ("Su Lee,slee,su@vendor.example", "Su Lee (su@vendor.example, slee)"))
  colleague = if who == "sam" { "Sam Park" } else { "Sam Lee" }
  expect lines(read(staff: two_sams, accounts: "Name,Login,Email,Tool\n{row},Wiki").notices) == [
    "2: {who} is taken to be {colleague}, whose email begins that way. If it's someone else, or you, give the email in place of that login.",
  ]
}

test "an address says whose a row is, as its email or as its login" {
  row = each("slee@x.example,sam,Sam Park", ",slee@x.example,sam")
  expect holders(read(staff: two_sams, accounts: "Email,Login,Name,Tool\n{row},Wiki")) == [1]
}

test "a repeated login is one account, and a second login is another" {
  accounts = "User,Tool,Role,Granted\nann,Wiki,Editor,2025-05-05\nANN,Wiki,Owner,2024-04-04\nal1,Wiki,Non-admin"
  found = read(accounts: accounts).directory.accounts
  expect found.map(it => "{it.login} {it.role} {it.is_admin}")
    == ["ann Editor, Owner true", "al1 Non-admin false"]
  expect found[0].granted == Date.of(2024, 4, 4)
}

fn merged_role(roles: [Str]) -> Text {
  rows = roles.map(role => "\nbo\tWiki\t{role}").join("")
  read(accounts: "User\tTool\tRole{rows}").directory.accounts[0].role
}

test "a role that's on two of three rows is given once" {
  expect merged_role(["Editor", "Owner", "Owner"]) == "Editor, Owner"
}

type Role = admin | admins | editor

test "an account has each role of its rows once" (first: Role, rest: List<List<Role>>) {
  rows: List<List<Role>> = [[first]] + rest
  cells: List<Text> = rows.map(roles => roles.map(role => role.name).join(", "))
  expected = Set.of(rows.flat_map(roles => roles)).keys().map(role => role.name)
  expect merged_role(cells.map(cell => cell[..])) == expected.join(", ")
}

test "an account has each status of its rows once, unless that's an active one" {
  rows = ["Active", "Suspended", "", "SUSPENDED", "Locked", "enabled"].map(it => "\nbo,Wiki,{it}")
  found = read(accounts: "User,Tool,Status{rows.join("")}").directory.accounts
  expect found.map(it => it.inactive_statuses.join(", ")) == ["Suspended, Locked"]
}

test "an admin column overrules the role" {
  found = read(
    accounts: "User,Tool,Role,Admin\nann,Wiki,Product owner,no\nbo,Wiki,Member,YES"
  ).directory.accounts
  expect found.map(account => account.is_admin) == [false, true]
}

test "the latest sign-in counts, and goes to the right login" {
  reading = read(
    accounts: "User,Tool,Date\nal1,Wiki,2026-12-12\nann-root,Wiki\nbo,Wiki",
    sign_ins: "User,App,Date\nal1,wiki,2026-06-01\nal1,Wiki,2026-02-01\nal1,Wiki,never\nBo Ek,Wiki,Never\nAnn Lee,Wiki,2026-09-09",
  )
  expect reading.directory.accounts.map(account => account.last_sign_in)
    == [:on(Date { year: 2026, month: 6, day: 1 }), :unknown, :unused]
  expect lines(reading.notices) == ["6: No one Wiki account matches Ann Lee, so this is ignored."]
}

test "each bad row is reported by its line" {
  reading = read(
    staff: "Name,Job,Status\nAnn,Clerk\n,Cook\nBo,Cook,gone fishing",
    changes: "Name,From,Date\nAnn,Cook,3/4/2026\nAnn,,2026-01-01",
    accounts: "Name,Tool,Last login\nAnn,\n,Wiki\nAnn,Wiki,2062-01-01\nAnn,Wiki,lately",
  )
  expect lines(reading.problems) == [
    "3: This row has no name.",
    "4: “gone fishing” isn't a status. Write “active” or “left”.",
    "2: “3/4/2026” could be either of two days. Choose the order of dates below.",
    "3: This row has no old job.",
    "2: This row has no tool.",
    "3: This row doesn't say who it's about.",
    "4: 2062-01-01 is later than the day these lists were exported.",
    "5: “lately” isn't a date. Write it as 2026-12-31.",
  ]
}

test "a list whose dates aren't in the chosen order is refused" {
  accounts = "User,Tool,Last seen\nbo,Wiki,25/12/2026\ncy,Wiki,12/01/2026"
  lists = Lists { ..lists_of(accounts: accounts), date_order: :month_first }
  expect lines(read_lists(lists, today).problems) == [
    "2: “25/12/2026” isn't in the order that's chosen below. Write this list's dates as 2026-12-31.",
  ]
}

test "a grant with a mistyped year is refused" {
  reading = read(accounts: "User,Tool,Granted\nbo,Wiki,2062-03-15")
  expect lines(reading.problems)
    == ["2: 2062-03-15 is later than the day these lists were exported."]
}

test "in any column, a date has a remark just if it's over a day after the export" (days: i16) {
  for offset in [Int(days), 1, 2] {
    date = today.plus_days(offset) else panic("that's a date")
    readings = [
      read(changes: "Name,Old job,Date\nbo,Cook,{date}"),
      read(accounts: "User,Tool,Granted\nbo,Wiki,{date}"),
      read(accounts: "User,Tool,Last seen\nbo,Wiki,{date}"),
      read(accounts: "User,Tool\nbo,Wiki", sign_ins: "User,Tool,Date\nbo,Wiki,{date}"),
    ]
    for it in readings {
      expect (it.problems + it.notices).is_empty() == (offset <= 1)
    }
  }
}

type Login = ann | al1 | bo | bot
type Tool = wiki | mail

test "no account is lost or invented" (rows: List<(Login, Tool)>) {
  pasted = rows.map(((login, tool)) => "{login.name},{tool.name}")
  found = read(accounts: "User,Tool\n{pasted.join("\n")}").directory.accounts
  expect found.map(account => "{account.login},{account.tool}") == Set.of(pasted).keys()
}

table NameCell | text: Str {
  blank        | ""
  bo           | "Bo Ek"
  mailbox      | "bo"
}

table LoginCell | text: Str {
  blank         | ""
  bo            | "Bo Ek"
  turned        | "Ek, Bo"
  address       | "bo@x.example"
  guest         | "Guest"
}

table EmailCell | text: Str {
  blank         | ""
  work          | "bo@x.example"
  home          | "bo@home.example"
}

data AccountRow { name: NameCell, login: LoginCell, email: EmailCell }
  where name != :blank or login != :blank or email != :blank

fn AccountRow.cells(self) -> Text { "{@name.text}\t{@login.text}\t{@email.text}" }

// A row's role is its position, so an account's roles say which rows it was made from. Every other
// row is in capitals.
fn accounts_text(rows: [AccountRow]) -> Text {
  var text = "Name\tLogin\tEmail\tTool\tRole"
  for at, row in rows {
    line = "\n{row.cells()}\tWiki\t{at}"
    text += if at % 2 == 0 { line } else { line.upper_ascii() }
  }

  text
}

fn read_accounts(rows: [AccountRow], sign_ins: Str = "") -> List<Account> {
  read(accounts: accounts_text(rows), sign_ins: sign_ins).directory.accounts
}

fn AccountRow.names_bo(self) -> Bool {
  @name != :blank or @login is :bo | :turned | :address or @email == :work
}

// Returns the rows that are accepted, which have to be all but those that change an account's
// holder.
fn accepted(rows: [AccountRow]) -> List<AccountRow> {
  var kept = List<AccountRow>(), refused_lines = List<Int>()
  for at, row in rows {
    twins = kept.filter(it => it.login == row.login and it.email == row.email)
    if twins.all(it => it.names_bo() == row.names_bo()) {
      kept.push(row)
    } else {
      refused_lines.push(at + 2)
    }
  }

  expect read(accounts: accounts_text(rows)).problems.map(it => Int(it.line)) == refused_lines
  kept
}

fn has_row(account: Account, at: Size) -> Bool { account.role.split_text(", ").has("{at}") }

fn expect_each_account_once(rows: [AccountRow]) {
  accounts = read_accounts(rows)
  var homes = List<Account>()
  for at in 0..rows.size {
    found = accounts.filter(account => has_row(account, at))
    expect found.size == 1
    homes.push(found[0])
  }

  // No two of one holder's accounts look alike.
  expect Set.of(accounts.map(it => (it.holder, login_of(it).lower_ascii()))).size == accounts.size

  for i, one in rows {
    for j, other in rows[..i] {
      agree = one.login == other.login and one.email == other.email
      is_only_named = one.login == :blank and one.email == :blank
      if not agree {
        expect homes[i] != homes[j]
      } else if one == other or (homes[i].holder == homes[j].holder and not is_only_named) {
        expect homes[i] == homes[j]
      }
    }
  }
}

test "rows are one account when their logins and emails agree, and only then" (
  rows: List<AccountRow>,
) {
  expect_each_account_once(accepted(rows))
}

test "a repeat is still a repeat after a stranger is listed under its email" {
  row = AccountRow { name: :blank, login: :bo, email: :home }
  expect read_accounts([row, AccountRow { ..row, login: :blank }, row]).map(it => it.role)
    == ["0, 2", "1"]
}

test "a blank agrees only with a blank, and an email is shown only beside a shared login" {
  found = read(
    accounts: "Login,Email,Tool\nbo,bo@x.example,Wiki\nbo,,Wiki\nBO,,Wiki\nbo2,bo@x.example,Wiki\nbo,bo@home.example,Mail"
  ).directory.accounts
  expect found.map(login_of) == ["bo (bo@x.example)", "bo (no email)", "bo2", "bo"]
}

test "two logins in a column of names are two accounts" {
  expect read(accounts: "Name,Tool\nal1,Wiki\nann-root,Wiki").directory.accounts.size == 2
}

// Returns the accounts that look used after one sign-in, which has these headings and cells.
fn used_by(rows: [AccountRow], headings: Str, cells: Str) -> List<Account> {
  read_accounts(rows, sign_ins: "{headings}\tTool\tDate\n{cells}\tWiki\t2026-12-30")
    .filter(account => account.last_sign_in != :unknown)
}

type FewRows = List<AccountRow> where it.size <= 5

test "an account's sign-in never counts for another, and counts for it if it says enough" (
  pasted: FewRows,
) {
  rows = accepted(pasted)
  for at, row in rows {
    in_full = used_by(rows, "Name\tLogin\tEmail", row.cells())
    expect in_full.map(it => has_row(it, at)) == [true]

    expect used_by(rows, "Login", row.login.text).all(it => has_row(it, at))

    by_email = used_by(rows, "Email", row.email.text)
    expect by_email.all(it => has_row(it, at))
    if row.email != :blank and rows.count(other => other.email == row.email) == 1 {
      expect by_email.size == 1
    }
  }
}

test "a sign-in under one listed login never counts for an account under another" {
  (used, idle) = each(("al1", "ann-root"), ("ANN-ROOT", "al1"))
  forms = [",*,", "*,,", ",,*", "Ann Lee,*,", ",*,ann@x.example"]
  for account in forms {
    for sign_in in forms {
      reading = read(
        accounts: "Name,Login,Email,Tool\n{account.replace("*", idle)},Wiki",
        sign_ins: "Name,Login,Email,Tool,Date\n{sign_in.replace("*", used)},Wiki,2026-12-30",
      )
      expect reading.directory.accounts[0].last_sign_in == :unknown
      expect reading.notices.map(notice => notice.sheet) == [Sheet.sign_ins]
    }
  }
}

test "a sign-in under a stranger's login doesn't count for a colleague whom it also names" {
  reading = read(
    accounts: "Login,Tool\nann@home.example,Wiki\nal1,Wiki",
    sign_ins: "Name,Email,Tool,Date\nAnn Lee,ann@home.example,Wiki,2026-12-30",
  )
  expect reading.directory.accounts.map(it => it.last_sign_in) == [SignIn.unknown, :unknown]
  expect reading.notices.map(notice => notice.sheet) == [Sheet.accounts, :sign_ins]
}

test "a sign-in that names nobody is refused" {
  expect lines(read(sign_ins: "Login,Tool,Date\n,Wiki,never").problems)
    == ["2: This row doesn't say who it's about."]
}

// Returns the positions of the accounts that a sign-in counts for. Each is "login,email".
fn signed_in(accounts: [Str], sign_in: Str) -> List<Int> {
  reading = read(
    staff: "{two_clerks},bek; bo@old.example",
    accounts: "Tool,Login,Email\nWiki,{accounts.join("\nWiki,")}",
    sign_ins: "Tool,Date,Login,Email\nWiki,2026-12-30,{sign_in}",
  )
  List
    .filled_by(accounts.size, at => Int(at))
    .filter(at => reading.directory.accounts[at].last_sign_in != :unknown)
}

test signed_in {
  // A person's only account gets a sign-in under any of their names.
  [",ann@x.example"], "al1,"                                         => [0]
  ["al1,"], ",ann@x.example"                                         => [0]
  ["ann@x.example,ann@home.example"], "ann@x.example,"               => [0]
  ["al1,ann@x.example"], "Ann Lee,ann@x.example"                     => [0]
  ["bek,bo@old.example"], ",bo@old.example"                          => [0]
  [",bo@old.example"], "bek,bo@old.example"                          => [0]

  // Of several, the login chooses, and then the email.
  ["ann@x.example,", "al1,"], "al1,ann@x.example"                    => [1]
  ["al1,ann@x.example", "ann-root,ann@home.example"], "Ann Lee,ann@home.example" => [1]
  ["ann-root,ann@x.example", ",ann@x.example"], "al1,ann@x.example"  => [1]

  // These are some other account's, or could be.
  ["al1,ann@home.example"], ",ann@x.example"                         => []
  ["ann@x.example,ann@home.example"], ",ann@x.example"               => []
  ["al1,ann@home.example", "ann-root,"], ",ann@x.example"            => []
  ["Ann Lee,ann@x.example"], "Ann Lee,ann@home.example"              => []
  ["Ann Lee,ann@x.example", "Ann Lee,ann@home.example"], "Ann Lee,"  => []
  ["ann@x.example,ann@x.example", "ann-root,ann@x.example"], ",ann@x.example" => []
  ["ann@x.example,ann@x.example", "ann-root,ann@x.example"], "al1,ann@x.example" => []
  ["al1,ann@x.example", "ann-root,ann@home.example"], "al1,ann@home.example" => []

  // The one account with the login gets it, whatever the staff list or a character that can't be
  // seen may suggest.
  ["bo,ann@x.example", "bek,bo@x.example"], "bo,"                    => [0]
  [",bo@x.example", "bo@x.example,bo@home.example"], "bo@x.example," => [1]
  ["bek,bo@x.example"], "bek,bo@x.example\u{200b}"                   => [0]
  ["bek,", "bot,n/a"], "bek,n/a"                                     => [0]
}

table Address | text: Str              | place: Str {
  blank       | ""                     | ""
  placeholder | "n/a"                  | ""
  work        | "bo@x.example"         | "work"
  copied      | "BO@x.example\u{200b}" | "work"
  home        | "bo@home.example"      | "home"
}

test "a sign-in counts for its person's only account unless the two give different addresses" {
  (in_accounts, in_sign_ins) = (each("Email", "User"), each("Email", "User"))
  for own in Address.all {
    for given in Address.all {
      reading = read(
        accounts: "Name,{in_accounts},Tool\nBo Ek,{own.text},Wiki",
        sign_ins: "Name,{in_sign_ins},Tool,Date\nBo Ek,{given.text},Wiki,2026-12-30",
      )
      counts = reading.directory.accounts[0].last_sign_in != :unknown
      expect (own, given, counts)
        == (own, given, own.place == "" or given.place == "" or own.place == given.place)
      expect reading.notices.is_empty() == counts
    }
  }
}

test "a move that the staff list doesn't show is pointed out" {
  reading = read(changes: "Name,Old job,Date\nAnn Lee,clerk,2026-01-01\nBo Ek,Cook,2026-01-01")
  expect lines(reading.notices)
    == ["2: The staff list still has Ann Lee in that job, and the review goes by the staff list."]
}

test "any paste is read without a panic" (staff: Text, row: Text) {
  reading = read(staff: "Name,Job\n{staff}", accounts: "Name,Tool,Granted\nAnn,Wiki,{row}")
  expect reading.directory.accounts.size + reading.problems.size >= 1
}
