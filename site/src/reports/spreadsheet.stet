// Lines of the ledger as a CSV file.
import csv
import ../rules/review { Review }
import ./ledger { Line }

// Without this, Excel garbles names that have accents.
const byte_order_mark = "\u{feff}"

const headings: List<Text> = [
  "Tool", "Login", "Person", "Job", "Role", "What stood out", "Verdict", "Judged by", "On", "Notes",
  "Signed off by", "Signed off on",
]

// Otherwise a spreadsheet would open the login 00123 as 123.
fn format_of(heading: Text) -> csv.ColumnFormat {
  if heading is "On" | "Signed off on" { :general } else { :words }
}

pub fn spreadsheet(review: Review, lines: [Line]) -> Text {
  signed_by = if review.signed is none { "" } else { review.directory.name(review.lead) }
  signed_on = review.signed?.text() else ""
  var sheet = csv.Writer.for_people(',', headings.map(format_of))
  sheet.write_row(headings)
  for line in lines {
    date = line.date?.text() else ""
    sheet.write_row([
      line.tool,
      line.login,
      line.person,
      line.job,
      line.role,
      line.findings,
      line.outcome,
      line.reviewer,
      date,
      line.notes,
      signed_by,
      signed_on,
    ])
  }

  byte_order_mark + sheet.take_text()
}
