// Working out which account a row is about.
import unicode
import ../rules/directory { Account, PersonId, SignIn }
import ./cells { is_admin_row, is_inactive_row, later_sign_in }
import ./roster { Roster }
import ./sheets { Remark, Row }
import ./sources {
  Source, are_made_from, has_admin_source, has_inactive_source, has_source, none_has_two_holders,
}
import ./spelling { alias, spelling_key }

// What a row calls an account, whatever the case. Its `login` and `email` may be blank, but
// `goes_by` falls back from the login to the email, and then to the name.
data Handle { login: Text, email: Text, goes_by: Text }

fn handle_of(row: Row) -> Handle {
  Handle {
    login: unicode.name_key(row.cell(:login)),
    email: unicode.name_key(row.cell(:email)),
    goes_by: alias(row.login()),
  }
}

fn Handle.has_login_of(self, other: Handle) -> Bool {
  @login != "" and other.login != "" and @goes_by == other.goes_by
}

fn Handle.differs_in_email(self, other: Handle) -> Bool {
  @email != ""
    and other.email != ""
    and @email != other.email
    and spelling_key(@email) != spelling_key(other.email)
}

data Listing { account: Account, handle: Handle, has_sure_handle: Bool, qualifier: Text }

// The accounts that have been read. Each `by_` map has positions in `listings`, and the first part
// of its key is the tool. `holders_called` has their holders by each alias in their rows.
pub type Register {
  listings: List<Listing> = [],
  by_holder: Map<(Text, PersonId), List<Size>> = Map(),
  by_login: Map<(Text, Text), List<Size>> = Map(),
  by_email: Map<(Text, Text), List<Size>> = Map(),
  holders_called: Map<Text, Set<PersonId>> = Map(),
  pub readonly sources: ProofOnly<List<Source>> = proof_only([]),
}
  claim every source in @sources {
    source.at < @listings.size
      and @listings[source.at].holding() == (source.tool, source.holder)
      and @listings[source.at].handle.login == unicode.name_key(source.row.cell(:login))
      and @listings[source.at].handle.email == unicode.name_key(source.row.cell(:email))
      and @listings[source.at].handle.goes_by == alias(source.row.login())
      and if source.row.has_sure_handle() { @listings[source.at].has_sure_handle }
  }
  claim none_has_two_holders(@sources)
  claim every at, listing in @listings { has_source(@sources, at, listing.account.login) }
  claim every at, listing in @listings {
    listing.account.is_admin == has_admin_source(@sources, at)
  }
  claim every at, listing in @listings {
    listing.account.inactive_statuses.is_empty() != has_inactive_source(@sources, at)
  }
  claim every later, one in @listings {
    every earlier in 0..later {
      @listings[earlier].holding() != one.holding() or @listings[earlier].handle != one.handle
    }
  }
  claim every at, listing in @listings {
    @by_holder.get(listing.holding()) is some(held) and held.has(at)
  }
  claim every holding, held in @by_holder {
    every at in held { at < @listings.size and @listings[at].holding() == holding }
  }
  claim every at, listing in @listings {
    @by_login.get((listing.account.tool, listing.handle.goes_by)) is some(found) and found.has(at)
  }
  claim every key, found in @by_login {
    every at in found { at < @listings.size and @listings[at].account.tool == key.0 }
  }
  claim every _, found in @by_login { is_ascending(found) }
  claim every key, found in @by_email {
    every at in found { at < @listings.size and @listings[at].account.tool == key.0 }
  }

spec fn is_ascending(positions: [Size]) -> Bool {
  every later in 0..positions.size {
    every earlier in 0..later { positions[earlier] < positions[later] }
  }
}

spec fn Listing.holding(self) -> (Text, PersonId) { (@account.tool, @account.holder) }

pub fn Register.new() -> Register { Register {} }

// Returns false if the row repeats an account, which it's then merged into.
pub fn Register.add(edit self, row: Row, account: Account) -> Bool fails Remark {
  proved require account.login == row.login() and account.is_admin == is_admin_row(row)
  proved require account.inactive_statuses.is_empty() != is_inactive_row(row)
  claim if fails { identical(self, old self) } else { @sources.size == old @sources.size + 1 }
  claim every at, source in old @sources { identical(@sources[at], source) }
  claim if succeeds {
    @sources.last() is some(added)
      and identical(added.row, row)
      and added.tool == account.tool
      and added.holder == account.holder
  }

  handle = handle_of(row)
  if @has_another_holder(row, handle, account) {
    fail row.remark(
      "An earlier row gives this {account.tool} account to someone else. Give both rows one name, or each its own login."
    )
  }

  index_holder(edit @holders_called, row, account.holder)
  edit held = @by_holder.get_or_insert((account.tool, account.holder), [])
  if held.first_where(at => @listings[at].handle == handle) is some(at) {
    merge(edit @listings[at].account, account)
    if row.has_sure_handle() { @listings[at].has_sure_handle = true }
    @sources =
      proof_only(@sources + [Source { row, tool: account.tool, holder: account.holder, at }])
    prove @listings[at].account.is_admin == has_admin_source(@sources, at)
    return false
  }

  @sources = proof_only(
    @sources + [Source { row, tool: account.tool, holder: account.holder, at: @listings.size }]
  )
  held.push(@listings.size)
  @by_login.get_or_insert((account.tool, handle.goes_by), []).push(@listings.size)
  if handle.email != "" {
    @by_email.get_or_insert((account.tool, spelling_key(handle.email)), []).push(@listings.size)
  }

  @listings.push(Listing {
    account,
    handle,
    has_sure_handle: row.has_sure_handle(),
    qualifier: qualifier_of(row),
  })

  true
}

// A placeholder for an email, such as "n/a", isn't anyone's.
fn index_holder(edit holders_called: Map<Text, Set<PersonId>>, row: Row, holder: PersonId) {
  for text in row.identifiers() {
    if text == row.cell(:email) and not text.has('@') { continue }
    holders_called.get_or_insert(alias(text), Set()).add(holder)
  }
}

fn Register.has_another_holder(self, row: Row, handle: Handle, account: Account) -> Bool {
  claim every listing in @listings {
    if is_disputed(listing, row, handle, account) { result }
  }

  sharers = @by_login.get((account.tool, handle.goes_by)) else return false
  sharers.any(at => is_disputed(@listings[at], row, handle, account))
}

fn is_disputed(listing: Listing, row: Row, handle: Handle, account: Account) -> Bool {
  listing.account.tool == account.tool
    and listing.account.holder != account.holder
    and listing.handle == handle
    and (listing.has_sure_handle or row.has_sure_handle())
}

// Some tools export a row for each role that an account has.
fn merge(edit account: Account, repeat: Account) {
  roles: List<Text> = "{account.role}, {repeat.role}".split_text(", ").map(role => "{role}")
  account.role = Set.of(roles.filter(role => role != "")).keys().join(", ")
  account.is_admin = account.is_admin or repeat.is_admin
  account.granted = [account.granted, repeat.granted].filter_map(date => date).min()
  account.last_sign_in = later_sign_in(account.last_sign_in, repeat.last_sign_in)
  for status in repeat.inactive_statuses {
    if not account.inactive_statuses.any(known => known.equals_no_case_ascii(status)) {
      account.inactive_statuses.push(status)
    }
  }
}

// A row with no login already goes by its email, so that wouldn't set it apart.
fn qualifier_of(row: Row) -> Text {
  match (row.cells.has(:login), row.cells.has(:email)) {
    (true, true) => row.cell(:email)
    (true, false) => "no email"
    (false, true) => "no login"
    (false, false) => "no login or email"
  }
}

// Returns the accounts, with a qualifier wherever that tells apart some that share a login.
pub fn Register.accounts(self) -> List<Account> {
  claim are_made_from(result, @sources)

  var accounts = @listings.map(listing => listing.account)
  for _, sharers in @by_login {
    if sharers.all(at => @listings[at].qualifier == @listings[sharers[0]].qualifier) { continue }
    for at in sharers { accounts[at].qualifier = @listings[at].qualifier }
  }

  accounts
}

pub fn Register.add_sign_in(edit self, at: Size, sign_in: SignIn) {
  claim every other, listing in old @listings {
    other == at or identical(@listings[other], listing)
  }

  edit account = @listings[at].account
  account.last_sign_in = later_sign_in(account.last_sign_in, sign_in)
}

fn Register.handle(self, at: Size) -> read Handle { @listings[at].handle }

// A `misfit` has the login of one account, but an email or a name that isn't that account's.
pub type Match = found(Size) | misfit | unclear

// Returns the account that a sign-in was to.
pub fn Register.account_for(self, row: Row, tool: Str, roster: Roster) -> Match fails Remark {
  require not row.identifiers().is_empty()
  spec given = handle_of(row)
  claim if succeeds and result is :found(at) { @is_for(at, tool) }

  // The harm: a sign-in under one account's login makes an account without that login look used.
  claim if succeeds and result is :found(at) and not @handle(at).has_login_of(given) {
    every other, listing in @listings {
      not (@is_for(other, tool) and listing.handle.has_login_of(given))
    }
  }

  // The harm: a sign-in at one address makes the account at another look used.
  claim if succeeds
      and result is :found(at)
      and given.email.has('@')
      and @handle(at).email.has('@') {
    not @handle(at).differs_in_email(given)
  }

  // With a login and an email, it never goes to an account that has another email.
  claim if succeeds and result is :found(at) and given.login != "" {
    not @handle(at).differs_in_email(given)
  }

  // If just one account has its login, it goes there unless the rest of the row says otherwise.
  claim every at in 0..@listings.size {
    if @alone_has_login(at, given, tool) {
      succeeds and result == if @fits(at, row, roster) { :found(at) } else { :misfit }
    }
  }

  with_login = @with_login(handle_of(row), tool)
  prove if with_login.size > 1 { with_login[0] < with_login[1] }
  prove every at in 0..@listings.size {
    if @alone_has_login(at, given, tool) {
      with_login.has(at) and every other in with_login { other == at }
    }
  }

  if with_login is [only] {
    return if @fits(only, row, roster) { :found(only) } else { :misfit }
  }

  person: PersonId? = roster.find(row) else roster.find_stranger(row, tool)
  :found(@account_of(person, row, tool, with_login, roster) else return :unclear)
}

spec fn Register.is_for(self, at: Size, tool: Str) -> Bool {
  at < @listings.size and @listings[at].account.tool == tool
}

spec fn Register.alone_has_login(self, at: Size, given: Handle, tool: Str) -> Bool {
  every other, listing in @listings {
    (other == at) == (@is_for(other, tool) and listing.handle.has_login_of(given))
  }
}

// Returns the accounts that have a sign-in's login, or else those with none that go by it.
fn Register.with_login(self, given: Handle, tool: Str) -> List<Size> {
  claim is_ascending(result)
  claim every at in result { @is_for(at, tool) }
  claim every at, listing in @listings {
    if @is_for(at, tool) and listing.handle.has_login_of(given) {
      result.has(at) and every other in result { @handle(other).has_login_of(given) }
    }
  }

  if given.login == "" { return [] }
  called = @by_login.get((tool, given.goes_by)) else return []
  having = called.filter(at => @handle(at).has_login_of(given))
  if having.is_empty() { called } else { having }
}

// Whether the rest of a sign-in agrees with the account that has its login.
fn Register.fits(self, at: Size, row: Row, roster: Roster) -> Bool {
  holder = @listings[at].account.holder
  not @handle(at).differs_in_email(handle_of(row))
    and not @is_someone_elses(row.cell(:email), holder, roster)
    and not @is_someone_elses(row.cell(:name), holder, roster)
}

// Goes by the staff list, or if that doesn't have the text, by the accounts' rows.
fn Register.is_someone_elses(self, text: Str, person: PersonId, roster: Roster) -> Bool {
  if text == "" { return false }
  colleagues = roster.known_as(text)
  if not colleagues.is_empty() { return not colleagues.has(person) }
  @holders_called.get(alias(text)) is some(holders) and not holders.has(person)
}

// Returns the account that a sign-in by `person` was to, when its login doesn't single one out.
fn Register.account_of(
  self,
  person: PersonId?,
  row: Row,
  tool: Str,
  with_login: [Size],
  roster: Roster,
) -> Size? {
  proved require every at in with_login { @is_for(at, tool) }
  claim if result is some(at) { @is_for(at, tool) }
  claim if result is some(at) and handle_of(row).login != "" and not with_login.is_empty() {
    with_login.has(at) or @handle(at) == handle_of(row)
  }

  // With a login and an email, it never goes to an account that has another email.
  claim if result is some(at) and handle_of(row).login != "" and handle_of(row).email != "" {
    @handle(at).email == "" or @handle(at).email == handle_of(row).email
  }

  claim if result is some(at) and handle_of(row).email.has('@') and @handle(at).email.has('@') {
    spelling_key(@handle(at).email) == spelling_key(handle_of(row).email)
  }

  // Only its email can take it to someone else's account.
  claim if result is some(at) and @listings[at].account.holder != person {
    handle_of(row).email != "" and @listings[at].handle.email == handle_of(row).email
  }

  given = handle_of(row)
  held: List<Size> = if person is some(id) { @by_holder.get((tool, id)) else [] } else { [] }

  // An empty cell says that the account has no login or no email, but a missing column doesn't.
  if row.columns.has(:login) and row.columns.has(:email) {
    if held.first_where(at => @handle(at) == given) is some(at) { return at }
  }

  named = if given.login == "" {
    @with_email(given.email, tool)
  } else {
    @narrow(with_login, given)
  }

  if named is [only] and given.email != "" and @handle(only).email == given.email { return only }

  // If several people share the login or the email, the rest of the row has to say whose it is.
  if named.size > 1 and row.identifiers().size == 1 { return none }
  candidates = if named.is_empty() and with_login.is_empty() {
    if roster.strangers_named(row, tool).any(stranger => stranger != person) { return none }

    // One list may have as a login the address that the other has as an email.
    addressed = given.addresses().flat_map(address => @with_address(address, tool))
    held.filter(at => addressed.is_empty() or addressed.has(at))
  } else {
    named.filter(at => @listings[at].account.holder == person)
  }

  at = try @choose(candidates, given, alias(row.cell(:name)))
  if is_another_account(given, @listings[at], roster) { none } else { at }
}

fn Register.with_email(self, email: Str, tool: Str) -> List<Size> {
  @by_email.get((tool, spelling_key(email))) else []
}

fn Register.with_address(self, address: Str, tool: Str) -> List<Size> {
  @with_email(address, tool) + (@by_login.get((tool, address)) else [])
}

// Of the accounts that have a sign-in's login, returns those that its email leaves possible.
fn Register.narrow(self, with_login: [Size], given: Handle) -> List<Size> {
  if given.email == "" { return with_login }
  with_both = with_login.filter(at => @handle(at).email == given.email)
  if with_both.is_empty() { with_login.filter(at => @handle(at).email == "") } else { with_both }
}

// Chooses among one person's accounts by the sign-in's email, or else by its name.
fn Register.choose(self, candidates: [Size], given: Handle, name: Str) -> Size? {
  claim if result is some(at) { candidates.has(at) }

  if candidates is [only] { return only }
  if given.email != "" {
    addressed = candidates.filter(
      at => @handle(at).email == given.email or @handle(at).goes_by == given.email
    )
    if addressed is [only] { return only }

    // A login that none of them has can only be that of one whose login wasn't given.
    if given.login != "" and addressed.filter(at => @handle(at).login == "") is [only] {
      return only
    }
  }

  if candidates.filter(at => @handle(at).goes_by == name) is [only] { only } else { none }
}

// Whether a sign-in shows that it wasn't to this account, even if the holder has no other.
fn is_another_account(given: Handle, listing: Listing, roster: Roster) -> Bool {
  own = listing.handle
  if differ_in_address(given, own) { return true }
  if given.email != "" and own.email != "" {
    if given.email != own.email and given.login != "" { return true }

    // The staff list may have an email among the logins, but it's no rival to its own account's
    // login.
    if given.email == own.email and (given.login == "" or own.login == "") { return false }
  }

  holder = listing.account.holder
  given.goes_by != own.goes_by
    and roster.lists_login(holder, given.goes_by)
    and roster.lists_login(holder, own.goes_by)
}

// Many tools use an address as the login, so that stands in for an email that's missing.
fn differ_in_address(one: Handle, other: Handle) -> Bool {
  if one.email.has('@') and other.email.has('@') {
    return spelling_key(one.email) != spelling_key(other.email)
  }

  (these, those) = (one.addresses(), other.addresses())
  not these.is_empty() and not those.is_empty() and not these.any(address => those.has(address))
}

fn Handle.addresses(self) -> List<Text> {
  [@email, @goes_by].filter(text => text.has('@')).map(text => spelling_key(text))
}
