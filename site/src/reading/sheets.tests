test "columns are found by their headings, in any order and between any separator" {
  text =
    "Desk,Job_Title,FULL NAME\n\n4, Clerk ,Ann Lee\n,,\n5,,Bo".replace(",", each(",", "\t", ";"))
  rows = read_rows(:staff, text)
  expect rows.map(row => "{row.line} {row.cell(:name)}/{row.cell(:job)}")
    == ["3 Ann Lee/Clerk", "5 Bo/"]
}

test "the better of two headings is used" {
  expect read_rows(:staff, "Title,Name,Job title\nDr,Ann,Clerk")[0].cell(:job) == "Clerk"
}

test "a list with no headings is refused" {
  expect read_rows(:accounts, "Ann,Wiki") fails Remark {
    text: "The first row needs a column headed “name”.",
    ..,
  }

  expect read_rows(:accounts, "Name,Thing") fails Remark {
    text: "The first row needs a column headed “tool”.",
    ..,
  }
}

test "a row that can't be split cleanly is refused, by its line" {
  expect read_rows(:staff, "Name,Job\nAnn,Clerk\nLee, Bo,Clerk") fails Remark { line: 3, .. }
  expect read_rows(:staff, "Name,Job\n\"Ann,Clerk") fails Remark { line: 2, .. }
  expect read_rows(:staff, "Name,Job\n\"Lee, Bo\",Clerk")[0].cell(:name) == "Lee, Bo"
}

expect read_rows(:staff, " \n").is_empty()
