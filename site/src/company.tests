// The small company that most tests review, and how its lists are written. Any test can use this.
// steps.tests builds on it for the page, and quarters.tests on that for two reviews.
import ./reading/lists { Lists }
import ./reading/sheets { Sheet }

// Ann leads, and the other three are each other's peers.
pub const clerks = "Name,Email,Job,Logins,Status / Ann Lee,ann@,Manager / Bo Ek,bo@,Clerk,bek; bek2 / Cy Oh,cy@,Clerk / Di Fox,di@,Clerk"
pub const clerks_without_logins = clerks.replace(",bek; bek2", "")
pub const clerks_and_leaver = "{clerks_without_logins} / Ed Ray,ed@,Clerk,,left"

pub const end_of_q3 = "2026-09-30"
pub const end_of_q4 = "2026-12-31"

// The tests' shorthand: " / " separates rows, and "bo@," is "bo@x.example,".
pub fn spell_out(rows: Str) -> Text { rows.replace(" / ", "\n").replace("@,", "@x.example,") }

// Holds the four texts just as they're given.
pub fn lists_of(
  staff: Str = "",
  changes: Str = "",
  accounts: Str = "",
  sign_ins: Str = "",
) -> Lists {
  texts = [staff, changes, accounts, sign_ins]
  Lists { texts: Map.of(Sheet.all, sheet => (sheet, "{texts[Int(sheet)]}")) }
}
