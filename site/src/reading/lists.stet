// Turning the four pasted lists into a directory.
import time { Date }
import ../rules/directory { Account, Directory, JobChange, Person, PersonId }
import ./cells {
  is_after_export, read_date_cell, read_inactive_statuses, read_is_admin, read_past_date,
  read_sign_in, read_standing,
}
import ./dates { DateOrder }
import ./register { Register }
import ./roster { Marks, Roster, a_mark_settles_the_holder }
import ./sheets { Remark, Row, Sheet, read_grid }
import ./sign_ins { attribute }
import ./sources { Source, are_made_from, none_has_two_holders }
import ./spelling { alias, spelling_key }
import ./strangers { Stranger }

pub data Lists { texts: Map<Sheet, Text> = Map(), date_order: DateOrder? = none }

pub fn Lists.text(self, sheet: Sheet) -> Str { @texts.get(sheet) else "" }
pub fn Lists.is_blank(self) -> Bool { @texts.all((_, text) => text.is_blank()) }

// A problem is a row that was left out, and has to be mended before a review can start. A notice is
// only worth knowing, and so is a note on a list's columns.
pub data Reading {
  directory: Directory,
  strangers: List<Stranger>,
  row_counts: Map<Sheet, Size>,
  column_notes: Map<Sheet, List<Text>>,
  problems: List<Remark>,
  notices: List<Remark>,
}

pub fn read_lists(lists: Lists, as_of: Date, marks: Marks = Map()) -> Reading {
  claim identical(result, read_and_trace(lists, as_of, marks).reading)

  read_and_trace(lists, as_of, marks).reading
}

// A reading, with what its claims need to say where each account came from.
data Trace { reading: Reading, roster: Roster, sources: ProofOnly<List<Source>> }

fn read_and_trace(lists: Lists, as_of: Date, marks: Marks) -> Trace {
  // Unless there's a problem to mend, each row of the accounts is in just one account.
  claim if result.reading.problems.is_empty() {
    have_rows(result.sources, rows_of(lists, :accounts))
  }

  claim are_made_from(result.reading.directory.accounts, result.sources)
  claim none_has_two_holders(result.sources)
  claim every source in result.sources {
    spelling_key(source.tool) == spelling_key(source.row.cell(:tool))
  }

  claim every one in result.sources {
    every other in result.sources {
      if spelling_key(one.row.cell(:tool)) == spelling_key(other.row.cell(:tool)) {
        one.tool == other.tool
      }
    }
  }

  // An account is a stranger's only if its rows name nobody on the staff list.
  claim result.reading.directory.people == result.roster.people
  claim every source in result.sources { result.roster.may_hold(source.holder, source.row) }

  // The harm: an account of a stranger whom the lead has marked isn't hers, so she can judge it.
  claim every source in result.sources {
    if result.roster.names_nobody(source.row)
        and marks.get(alias(source.row.name())) is some(lead) {
      result.reading.directory.accounts[source.at].holder == lead
    }
  }

  // The harm: a row that could be the lead's becomes a colleague's account, and she isn't told.
  claim every source in result.sources {
    is_in_the_open(source.row, result.roster, result.reading.notices)
  }

  claim identical(result.roster.marks, marks)

  var reader = Reader { as_of, date_order: lists.date_order, roster: Roster(marks) }
  var row_counts = Map<Sheet, Size>(), problems = List<Remark>()
  var column_notes = Map<Sheet, List<Text>>()
  for done, sheet in Sheet.all {
    // No account is read before the accounts' turn, and none is lost after it.
    invariant if done <= Int(Sheet.accounts) {
      reader.register.sources.is_empty()
    } else if problems.is_empty() {
      have_rows(reader.register.sources, rows_of(lists, :accounts))
    }

    rows = {
      grid = read_grid(sheet, lists.text(sheet))
      if grid is some(it) { column_notes[sheet] = it.column_notes() }
      grid?.rows() else []
    } catch problem {
      problems.push(problem)
      []
    }

    row_counts[sheet] = rows.size
    problems.append(reader.add_all(sheet, rows))
  }

  spec sources = reader.register.sources
  prove every source in sources {
    if reader.roster.names_nobody(source.row)
        and marks.get(alias(source.row.name())) is some(lead) {
      source.holder == lead
    }
  } by {
    a_mark_settles_the_holder(reader.roster, source.holder, source.row)
  }

  directory = Directory {
    as_of,
    people: reader.roster.people,
    accounts: reader.register.accounts(),
  }

  reading = Reading {
    directory,
    strangers: reader.strangers.values(),
    row_counts,
    column_notes,
    problems,
    notices: reader.notices + reader.staff_rows.values().filter_map(namesake_notice),
  }

  Trace { reading, roster: reader.roster, sources: proof_only(sources) }
}

fn rows_of(lists: Lists, sheet: Sheet) -> List<Row> {
  read_grid(sheet, lists.text(sheet))?.rows() else []
}

spec fn have_rows(sources: [Source], rows: [Row]) -> Bool {
  sources.size == rows.size and every at, row in rows { identical(sources[at].row, row) }
}

// A row whose cells mean different colleagues has a notice, and isn't at two of their addresses.
spec fn is_in_the_open(row: Row, roster: Roster, notices: [Remark]) -> Bool {
  not roster.has_rival_addresses(row)
    and if roster.has_rival_cells(row) {
      any notice in notices { notice.sheet == row.sheet and notice.line == row.line }
    }
}

// `staff_rows` has the rows of the staff list by the alias of their name. `pointed_out` has the
// aliases of each row whose holder has had a notice.
type Reader {
  as_of: Date,
  date_order: DateOrder?,
  roster: Roster,
  staff_rows: Map<Text, List<Row>> = Map(),
  strangers: Map<PersonId, Stranger> = Map(),
  register: Register = Register(),
  pointed_out: Set<List<Text>> = Set(),
  spellings: Map<Text, Text> = Map(),
  notices: List<Remark> = [],
}
  claim every key, text in @spellings { spelling_key(text) == key }
  claim every source in @register.sources {
    @spellings.get(spelling_key(source.row.cell(:tool))) == source.tool
  }
  claim every source in @register.sources { @roster.may_hold(source.holder, source.row) }
  claim every source in @register.sources { is_in_the_open(source.row, @roster, @notices) }

// Returns a problem for each row that's left out.
fn Reader.add_all(edit self, sheet: Sheet, rows: [Row]) -> List<Remark> {
  proved require sheet == :sign_ins or @register.sources.is_empty()
  claim if sheet != :accounts { identical(@register.sources, old @register.sources) }
  claim if sheet == :accounts and result.is_empty() { have_rows(@register.sources, rows) }

  var problems = List<Remark>()
  for at, row in rows {
    invariant if sheet == :accounts and problems.is_empty() {
      have_rows(@register.sources, rows[..at])
    }

    {
      match sheet {
        :staff => @add_person(row)
        :job_changes => @add_job_change(row)
        :accounts => @add_account(row)
        :sign_ins => @add_sign_in(row)
      }
    } catch problem {
      problems.push(problem)
    }
  }

  problems
}

// Returns a job or a tool as it was first spelled.
fn Reader.spelling(edit self, text: Str) -> Text {
  @spellings.get_or_insert(spelling_key(text), text)
}

fn Reader.tool(edit self, row: Row) -> Text fails Remark {
  claim if succeeds { @spellings.get(spelling_key(row.cell(:tool))) == result }

  if not row.cells.has(:tool) { fail row.remark("This row has no tool.") }
  @spelling(row.cell(:tool))
}

fn Reader.add_person(edit self, row: Row) fails Remark {
  // A later colleague could have a claim to an account that had been given to someone else.
  proved require @register.sources.is_empty()

  name = row.cells.get(:name) else fail row.remark("This row has no name.")
  job = @spelling(row.cell(:job))
  @roster.add_staff(row, Person {
    name,
    email: row.cell(:email),
    job,
    standing: read_standing(row),
  })

  @staff_rows.get_or_insert(alias(name), []).push(row)
}

// A directory may list one person under two addresses, which would make her her own colleague.
fn namesake_notice(rows: [Row]) -> Remark? {
  [first, second, ..] = rows else return none
  emails = rows.map(row => row.cell(:email)).join(", ")
  others = if rows.size == 2 { "address" } else { "addresses" }
  second.remark(
    "{first.name()} is listed {rows.size} times ({emails}), and counts as {rows.size} people. If they're one person, keep one row, and put the other {others} under “Logins”."
  )
}

fn Reader.add_job_change(edit self, row: Row) fails Remark {
  old_job = @spelling(row.cells.get(:old_job) else fail row.remark("This row has no old job."))
  date =
    read_date_cell(row, :change_date, @date_order) else fail row.remark("This row has no date.")
  if @roster.find(row) is some(person) {
    @roster.add_job_change(person, JobChange { old_job, date })
    mover = @roster.people[Int(person)]
    if is_after_export(date, @as_of) {
      @notices.push(
        row.remark("{date} is still to come, so nothing is left over from this move yet.")
      )
    } else if mover.job == old_job and date <= @as_of {
      @notices.push(
        row.remark(
          "The staff list still has {mover.name} in that job, and the review goes by the staff list."
        )
      )
    }
  } else {
    @notices.push(row.remark("{row.identifiers()[0]} isn't on the staff list, so this is ignored."))
  }
}

fn Reader.add_account(edit self, row: Row) fails Remark {
  tool = @tool(row)
  var account = Account {
    tool,
    holder: @holder(row, tool),
    login: row.login(),
    role: row.cell(:role),
    is_admin: read_is_admin(row),
    granted: read_past_date(row, :granted, @date_order, @as_of),
    last_sign_in: read_sign_in(row, @date_order, @as_of),
    inactive_statuses: read_inactive_statuses(row),
  }

  holder = @roster.people[Int(account.holder)]
  if holder.standing == :unlisted {
    @strangers.get_or_insert(account.holder, Stranger { name: holder.name }).add_account(row, tool)
    email = row.cell(:email)
    if email.has('@') and email != account.login { account.stranger_email = email }
  }

  if not @register.add(row, account) {
    @notices.push(
      row.remark("{account.login} is listed twice for {account.tool}, and counts as one account.")
    )
  }
}

// The staff list comes first, so that no earlier row can make a colleague's account a stranger's.
fn Reader.holder(edit self, row: Row, tool: Str) -> PersonId fails Remark {
  claim if succeeds {
    @roster.may_hold(result, row) and is_in_the_open(row, @roster, @notices)
  }

  @roster.check_addresses(row)
  if @roster.find(row) is some(colleague) {
    if @roster.overruling(row, colleague) is some(notice) { @notices.push(notice) }
    if @roster.is_doubtful(row, colleague) {
      @point_out(
        row,
        "is taken to be {@roster.people[Int(colleague)].name}, whose email begins that way. If it's someone else, or you, give the email in place of that login.",
      )
    }

    return colleague
  }

  @point_out(
    row,
    "isn't on the staff list. If that's a colleague, or you, add it there under “Logins”.",
  )
  @roster.add_stranger(row, tool)
}

// Says something of whoever a row names, but only once for all their tools.
fn Reader.point_out(edit self, row: Row, text: Str) {
  if not @pointed_out.add(row.identifiers().map(alias)) { return }
  others = row.identifiers().filter(it => it != row.name())
  who = if others.is_empty() { row.name() } else { "{row.name()} ({others.join(", ")})" }
  @notices.push(row.remark("{who} {text}"))
}

fn Reader.add_sign_in(edit self, row: Row) fails Remark {
  sign_in = read_sign_in(row, @date_order, @as_of)
  tool = @tool(row)
  row.check_identifiers()
  match attribute(row, tool, @register, @roster) {
    :counts_for(at) => @register.add_sign_in(at, sign_in)
    :misfit => @notices.push(
      row.remark(
        "One {tool} account has the login {row.login()}, but this row's email or name doesn't fit it, so this is ignored."
      )
    )
    :no_one_account => @notices.push(
      row.remark("No one {tool} account matches {row.identifiers()[0]}, so this is ignored.")
    )
  }
}
