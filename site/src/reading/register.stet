// Folding the rows of the accounts into accounts, and looking those up.
import unicode
import ../rules/directory { Account, PersonId, SignIn }
import ./cells { is_admin_row, is_inactive_row, later_sign_in }
import ./handle { Handle, handle_of }
import ./sheets { Remark, Row }
import ./sources {
  Source, are_made_from, has_admin_source, has_inactive_source, has_source, none_has_two_holders,
}
import ./spelling { alias, spelling_key }

pub data Listing { account: Account, handle: Handle, has_sure_handle: Bool, qualifier: Text }

// The accounts that have been read. Each `by_` map has positions in `listings`, and the first part
// of its key is the tool. `holders_called` has their holders by each alias in their rows.
pub type Register {
  pub readonly listings: List<Listing> = [],
  by_holder: Map<(Text, PersonId), List<Size>> = Map(),
  by_login: Map<(Text, Text), List<Size>> = Map(),
  by_email: Map<(Text, Text), List<Size>> = Map(),
  holders_called: Map<Text, Set<PersonId>> = Map(),
  pub readonly sources: ProofOnly<List<Source>> = proof_only([]),
}
  claim every source in @sources {
    source.at < @listings.size
      and @listings[source.at].holding() == (source.tool, source.holder)
      and @listings[source.at].handle.login == unicode.name_key(source.row.cell(:login))
      and @listings[source.at].handle.email == unicode.name_key(source.row.cell(:email))
      and @listings[source.at].handle.goes_by == alias(source.row.login())
      and if source.row.has_sure_handle() { @listings[source.at].has_sure_handle }
  }
  claim none_has_two_holders(@sources)
  claim every at, listing in @listings { has_source(@sources, at, listing.account.login) }
  claim every at, listing in @listings {
    listing.account.is_admin == has_admin_source(@sources, at)
  }
  claim every at, listing in @listings {
    listing.account.inactive_statuses.is_empty() != has_inactive_source(@sources, at)
  }
  claim every later, one in @listings {
    every earlier in 0..later {
      @listings[earlier].holding() != one.holding() or @listings[earlier].handle != one.handle
    }
  }
  claim every at, listing in @listings {
    @by_holder.get(listing.holding()) is some(held) and held.has(at)
  }
  claim every holding, held in @by_holder {
    every at in held { at < @listings.size and @listings[at].holding() == holding }
  }
  claim every at, listing in @listings {
    @by_login.get((listing.account.tool, listing.handle.goes_by)) is some(found) and found.has(at)
  }
  claim every key, found in @by_login {
    every at in found { at < @listings.size and @listings[at].account.tool == key.0 }
  }
  claim every _, found in @by_login { is_ascending(found) }
  claim every key, found in @by_email {
    every at in found { at < @listings.size and @listings[at].account.tool == key.0 }
  }

spec fn is_ascending(positions: [Size]) -> Bool {
  every later in 0..positions.size {
    every earlier in 0..later { positions[earlier] < positions[later] }
  }
}

spec fn Listing.holding(self) -> (Text, PersonId) { (@account.tool, @account.holder) }

pub fn Register.new() -> Register { Register {} }

// Returns false if the row repeats an account, which it's then merged into.
pub fn Register.add(edit self, row: Row, account: Account) -> Bool fails Remark {
  proved require account.login == row.login() and account.is_admin == is_admin_row(row)
  proved require account.inactive_statuses.is_empty() != is_inactive_row(row)
  claim if fails { identical(self, old self) } else { @sources.size == old @sources.size + 1 }
  claim every at, source in old @sources { identical(@sources[at], source) }
  claim if succeeds {
    @sources.last() is some(added)
      and identical(added.row, row)
      and added.tool == account.tool
      and added.holder == account.holder
  }

  handle = handle_of(row)
  if @has_another_holder(row, handle, account) {
    fail row.remark(
      "An earlier row gives this {account.tool} account to someone else. Give both rows one name, or each its own login."
    )
  }

  index_holder(edit @holders_called, row, account.holder)
  edit held = @by_holder.get_or_insert((account.tool, account.holder), [])
  if held.first_where(at => @listings[at].handle == handle) is some(at) {
    merge(edit @listings[at].account, account)
    if row.has_sure_handle() { @listings[at].has_sure_handle = true }
    @sources =
      proof_only(@sources + [Source { row, tool: account.tool, holder: account.holder, at }])
    prove @listings[at].account.is_admin == has_admin_source(@sources, at)
    prove @listings[at].account.inactive_statuses.is_empty() != has_inactive_source(@sources, at)
    return false
  }

  @sources = proof_only(
    @sources + [Source { row, tool: account.tool, holder: account.holder, at: @listings.size }]
  )
  held.push(@listings.size)
  @by_login.get_or_insert((account.tool, handle.goes_by), []).push(@listings.size)
  if handle.email != "" {
    @by_email.get_or_insert((account.tool, spelling_key(handle.email)), []).push(@listings.size)
  }

  @listings.push(Listing {
    account,
    handle,
    has_sure_handle: row.has_sure_handle(),
    qualifier: qualifier_of(row),
  })

  true
}

// A placeholder for an email, such as "n/a", isn't anyone's.
fn index_holder(edit holders_called: Map<Text, Set<PersonId>>, row: Row, holder: PersonId) {
  for text in row.identifiers() {
    if text == row.cell(:email) and not text.has('@') { continue }
    holders_called.get_or_insert(alias(text), Set()).add(holder)
  }
}

fn Register.has_another_holder(self, row: Row, handle: Handle, account: Account) -> Bool {
  claim every listing in @listings {
    if is_disputed(listing, row, handle, account) { result }
  }

  sharers = @by_login.get((account.tool, handle.goes_by)) else return false
  sharers.any(at => is_disputed(@listings[at], row, handle, account))
}

fn is_disputed(listing: Listing, row: Row, handle: Handle, account: Account) -> Bool {
  listing.account.tool == account.tool
    and listing.account.holder != account.holder
    and listing.handle == handle
    and (listing.has_sure_handle or row.has_sure_handle())
}

// Some tools export a row for each role that an account has.
fn merge(edit account: Account, repeat: Account) {
  claim account.inactive_statuses.is_empty()
    == (old account.inactive_statuses.is_empty() and repeat.inactive_statuses.is_empty())

  roles: List<Text> = "{account.role}, {repeat.role}".split_text(", ").map(role => "{role}")
  account.role = Set.of(roles.filter(role => role != "")).keys().join(", ")
  account.is_admin = account.is_admin or repeat.is_admin
  account.granted = [account.granted, repeat.granted].filter_map(date => date).min()
  account.last_sign_in = later_sign_in(account.last_sign_in, repeat.last_sign_in)
  for status in repeat.inactive_statuses {
    if not account.inactive_statuses.any(known => known.equals_no_case_ascii(status)) {
      account.inactive_statuses.push(status)
    }
  }
}

// A row with no login already goes by its email, so that wouldn't set it apart.
fn qualifier_of(row: Row) -> Text {
  match (row.cells.has(:login), row.cells.has(:email)) {
    (true, true) => row.cell(:email)
    (true, false) => "no email"
    (false, true) => "no login"
    (false, false) => "no login or email"
  }
}

// Returns the accounts, with a qualifier wherever that tells apart some that share a login.
pub fn Register.accounts(self) -> List<Account> {
  claim are_made_from(result, @sources)

  var accounts = @listings.map(listing => listing.account)
  for _, sharers in @by_login {
    if sharers.all(at => @listings[at].qualifier == @listings[sharers[0]].qualifier) { continue }
    for at in sharers { accounts[at].qualifier = @listings[at].qualifier }
  }

  accounts
}

pub fn Register.add_sign_in(edit self, at: Size, sign_in: SignIn) {
  claim every other, listing in old @listings {
    other == at or identical(@listings[other], listing)
  }

  edit account = @listings[at].account
  account.last_sign_in = later_sign_in(account.last_sign_in, sign_in)
}

// The rest of this file looks accounts up, for sign_ins.stet.

pub fn Register.handle(self, at: Size) -> read Handle { @listings[at].handle }
pub fn Register.holder(self, at: Size) -> PersonId { @listings[at].account.holder }

pub spec fn Register.is_for(self, at: Size, tool: Str) -> Bool {
  at < @listings.size and @listings[at].account.tool == tool
}

pub fn Register.held_by(self, person: PersonId, tool: Str) -> List<Size> {
  claim every at in result { @is_for(at, tool) and @holder(at) == person }

  @by_holder.get((tool, person)) else []
}

// Returns the accounts that have this login, or else those with none that go by it.
pub fn Register.with_login(self, given: Handle, tool: Str) -> List<Size> {
  claim is_ascending(result)
  claim every at in result { @is_for(at, tool) }
  claim every at, listing in @listings {
    if @is_for(at, tool) and listing.handle.has_login_of(given) {
      result.has(at) and every other in result { @handle(other).has_login_of(given) }
    }
  }

  if given.login == "" { return [] }
  called = @by_login.get((tool, given.goes_by)) else return []
  having = called.filter(at => @handle(at).has_login_of(given))
  if having.is_empty() { called } else { having }
}

pub fn Register.with_email(self, email: Str, tool: Str) -> List<Size> {
  claim every at in result { @is_for(at, tool) }

  @by_email.get((tool, spelling_key(email))) else []
}

// One list may have as a login the address that another has as an email.
pub fn Register.with_address(self, address: Str, tool: Str) -> List<Size> {
  @with_email(address, tool) + (@by_login.get((tool, address)) else [])
}

// Whether any of this person's rows has the text, or none if nobody's has.
pub fn Register.can_mean(self, text: Str, person: PersonId) -> Bool? {
  (try @holders_called.get(alias(text))).has(person)
}
