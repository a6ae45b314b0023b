// The holders who aren't on the staff list, as they're shown to the lead.
import ../rules/directory { PersonId }
import ./roster { Marks }
import ./sheets { Row }
import ./spelling { alias }

pub data Stranger {
  key name: Text,
  logins: Set<Text> = Set(),
  emails: Set<Text> = Set(),
  tools: Set<Text> = Set(),
}

pub fn Stranger.add_account(edit self, row: Row, tool: Str) {
  if row.cells.get(:login) is some(login) { @logins.add(login) }
  if row.cells.get(:email) is some(email) { @emails.add(email) }
  @tools.add(tool)
}

pub fn mark_as(lead: PersonId, strangers: [Stranger]) -> Marks {
  claim every stranger in strangers { result.get(alias(stranger.name)) == lead }
  claim every key, _ in result {
    any stranger in strangers { alias(stranger.name) == key }
  }

  Map.of(strangers, stranger => (alias(stranger.name), lead))
}
