// Working out which account a row is about.
import unicode
import ../rules/directory { Account, PersonId, SignIn }
import ./cells { later_sign_in }
import ./roster { alias }
import ./sheets { Row }

// What a row calls an account, whatever the case. Its `login` and `email` may be blank, but
// `goes_by` falls back from the login to the email, and then to the name.
data Handle { login: Text, email: Text, goes_by: Text }

fn handle_of(row: Row) -> Handle {
  Handle {
    login: unicode.name_key(row.cell(:login)),
    email: unicode.name_key(row.cell(:email)),
    goes_by: alias(row.login()),
  }
}

data Listing { account: Account, handle: Handle, qualifier: Text }

// The accounts that have been read. Each map has positions in `listings`, and the first part of its
// key is the tool.
pub type Register {
  listings: List<Listing> = [],
  by_holder: Map<(Text, PersonId), List<Size>> = Map(),
  by_login: Map<(Text, Text), List<Size>> = Map(),
}

pub fn Register.new() -> Register { Register {} }

// Returns false if the row repeats an account, which it's then merged into.
pub fn Register.add(edit self, row: Row, account: Account) -> Bool {
  handle = handle_of(row)
  edit held = @by_holder.get_or_insert((account.tool, account.holder), [])
  if held.first_where(at => @listings[at].handle == handle) is some(at) {
    merge(edit @listings[at].account, account)
    return false
  }

  held.push(@listings.size)
  @by_login.get_or_insert((account.tool, handle.goes_by), []).push(@listings.size)
  @listings.push(Listing { account, handle, qualifier: qualifier_of(row) })
  true
}

// Some tools export a row for each role that an account has.
fn merge(edit account: Account, repeat: Account) {
  if repeat.role != account.role {
    account.role = [account.role, repeat.role].filter(role => role != "").join(", ")
  }

  account.is_admin = account.is_admin or repeat.is_admin
  account.granted = [account.granted, repeat.granted].filter_map(date => date).min()
  account.last_sign_in = later_sign_in(account.last_sign_in, repeat.last_sign_in)
}

// A row with no login already goes by its email, so that wouldn't set it apart.
fn qualifier_of(row: Row) -> Text {
  match (row.cells.has(:login), row.cells.has(:email)) {
    (true, true) => row.cell(:email)
    (true, false) => "no email"
    (false, true) => "no login"
    (false, false) => "no login or email"
  }
}

// Returns the accounts, with a qualifier wherever that tells apart some that share a login.
pub fn Register.accounts(self) -> List<Account> {
  var accounts = @listings.map(listing => listing.account)
  for _, sharers in @by_login {
    if sharers.all(at => @listings[at].qualifier == @listings[sharers[0]].qualifier) { continue }
    for at in sharers { accounts[at].qualifier = @listings[at].qualifier }
  }

  accounts
}

// Returns false if no one account matches the row, which is about `person`.
pub fn Register.add_sign_in(edit self, row: Row, tool: Str, person: PersonId?, sign_in: SignIn) -> Bool {
  at = @account_for(row, tool, person) else return false
  edit account = @listings[at].account
  account.last_sign_in = later_sign_in(account.last_sign_in, sign_in)
  true
}

// If the person has several accounts with the tool, the row has to give the login.
fn Register.account_for(self, row: Row, tool: Str, person: PersonId?) -> Size? {
  held = try @by_holder.get((tool, try person))
  if held is [only] { return only }
  held.first_where(at => row.identifiers().any(text => alias(text) == @listings[at].handle.goes_by))
}
