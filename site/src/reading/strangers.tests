import ../company { lists_of }
import ../rules/fixtures { ann, today }
import ./lists { Lists, read_lists }

table Holder | cell: Str | is_ann: Bool {
  ann        | "Ann Lee" | true
  initials   | "AL"      | true
  nickname   | "Annie"   | true
  bo         | "Bo Ek"   | false
  pat        | "Pat"     | false
}

table Handle | cells: Str {
  login      | "alee,"
  guest      | "guest,"
  home       | "alee,al@home.example"
}

type Tool = wiki | mail

data PastedRow { holder: Holder, handle: Handle, tool: Tool }

fn text_of(rows: [PastedRow], date: Str) -> Text {
  "Name,Login,Email,Tool,Last seen"
    + rows.map(it => "\n{it.holder.cell},{it.handle.cells},{it.tool.name},{date}").join("")
}

fn lists_with(accounts: [PastedRow], sign_ins: [PastedRow]) -> Lists {
  lists_of(
    staff: "Name,Job\nAnn Lee,Clerk\nBo Ek,Clerk",
    accounts: text_of(accounts, "2026-01-01"),
    sign_ins: text_of(sign_ins, "2026-12-30"),
  )
}

fn in_her_name(row: PastedRow) -> PastedRow {
  if row.holder.is_ann { PastedRow { ..row, holder: :ann } } else { row }
}

type FewRows = List<(PastedRow, Bool)> where it.size <= 6

test "a marked stranger's rows are read as if they'd had the lead's name" (rows: FewRows) {
  (accounts, sign_ins) = (rows.map(it => it.0), rows.filter(it => it.1).map(it => it.0))
  lists = lists_with(accounts, sign_ins)
  first = read_lists(lists, today)
  if not first.problems.is_empty() { return }

  marks = mark_as(ann, first.strangers.filter(it => it.name != "Pat"))
  marked = read_lists(lists, today, marks: marks)
  named = read_lists(lists_with(accounts.map(in_her_name), sign_ins.map(in_her_name)), today)
  expect marked.problems.is_empty() and marked.directory == named.directory
}
