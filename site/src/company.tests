// The lists that tests read.
import ./reading/lists { Lists }
import ./reading/sheets { Sheet }

// Holds the four texts just as they're given.
pub fn lists_of(
  staff: Str = "",
  changes: Str = "",
  accounts: Str = "",
  sign_ins: Str = "",
) -> Lists {
  texts = [staff, changes, accounts, sign_ins]
  Lists { texts: Map.of(Sheet.all, sheet => (sheet, "{texts[Int(sheet)]}")) }
}
