// Lines of the ledger as a CSV file.
import csv
import ./ledger { Line }

// Without this, Excel garbles names that have accents.
const byte_order_mark = "\u{feff}"

const headings: List<Text> = [
  "Tool", "Login", "Person", "Job", "Role", "What stood out", "Verdict", "Judged by", "On", "Notes",
]

// Otherwise a spreadsheet would open the login 00123 as 123.
fn format_of(heading: Text) -> csv.ColumnFormat {
  if heading == "On" { :general } else { :words }
}

pub fn spreadsheet(lines: [Line]) -> Text {
  var sheet = csv.Writer.for_people(',', headings.map(format_of))
  sheet.write_row(headings)
  for line in lines {
    date = line.date?.text() else ""
    sheet.write_row([
      line.tool,
      line.login,
      line.person,
      line.job,
      line.role,
      line.findings,
      line.outcome,
      line.reviewer,
      date,
      line.notes,
    ])
  }

  byte_order_mark + sheet.take_text()
}
