// Lines of the ledger, or of the follow-up, as a CSV file.
import csv
import ../rules/review { Review }
import ./follow_up { FollowUpLine }
import ./ledger { Line }

// Without this, Excel garbles names that have accents.
const byte_order_mark = "\u{feff}"

const ledger_headings: List<Text> = [
  "Tool", "Login", "Person", "Job", "Role", "What stood out", "Verdict", "Judged by", "On", "Notes",
]

const follow_up_headings: List<Text> = [
  "Tool", "Login", "Holder", "Removed by", "On", "Outcome", "Successor",
]

// Otherwise a spreadsheet would open the login 00123 as 123.
fn format_of(heading: Text) -> csv.ColumnFormat {
  if heading is "On" | "Signed off on" { :general } else { :words }
}

pub fn spreadsheet(review: Review, lines: [Line]) -> Text {
  signed_sheet(review, ledger_headings, lines.map(ledger_row))
}

pub fn follow_up_spreadsheet(review: Review, lines: [FollowUpLine]) -> Text {
  signed_sheet(review, follow_up_headings, lines.map(follow_up_row))
}

fn ledger_row(line: Line) -> List<Text> {
  [
    line.tool,
    line.login,
    line.person,
    line.job,
    line.role,
    line.findings,
    line.verdict,
    line.reviewer,
    line.date?.text() else "",
    line.notes,
  ]
}

fn follow_up_row(line: FollowUpLine) -> List<Text> {
  [
    line.tool,
    line.login,
    line.holder,
    line.reviewer,
    line.date.text(),
    line.outcome_label,
    line.successor,
  ]
}

// Ends each row with the sign-off columns.
fn signed_sheet(review: Review, headings: List<Text>, rows: [List<Text>]) -> Text {
  signed_by = if review.signed is none { "" } else { review.directory.name(review.lead) }
  signed_on = review.signed?.text() else ""
  all_headings = headings + ["Signed off by", "Signed off on"]
  var sheet = csv.Writer.for_people(',', all_headings.map(format_of))
  sheet.write_row(all_headings)
  for row in rows { sheet.write_row(row + [signed_by, signed_on]) }
  byte_order_mark + sheet.take_text()
}
