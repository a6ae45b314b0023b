// A made-up company to try the page on.
import time { Date }
import ../reading/lists { Lists }
import ../reading/sheets { Sheet }

pub const export_date = Date { year: 2026, month: 12, day: 31 }
pub const lead = "maya@fernhill.example"

const staff: Str = embed "staff.csv"
const job_changes: Str = embed "job_changes.csv"
const accounts: Str = embed "accounts.csv"
const sign_ins: Str = embed "sign_ins.csv"

pub fn text_of(sheet: Sheet) -> Text {
  match sheet {
    :staff => staff
    :job_changes => job_changes
    :accounts => accounts
    :sign_ins => sign_ins
  }
}

pub fn all_lists() -> Lists {
  Lists { texts: Map.of(Sheet.all, sheet => (sheet, text_of(sheet))) }
}
