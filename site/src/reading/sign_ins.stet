// Working out which account a sign-in counts for. Accounts are given by their positions in the
// register, and `given` is the sign-in's own handle.
import ../rules/directory { PersonId }
import ./handle { Handle, handle_of }
import ./register { Register }
import ./roster { Roster }
import ./sheets { Remark, Row }
import ./spelling { alias, spelling_key }

// A `misfit` has the login of one account, but an email or a name that isn't that account's.
pub type Attribution = counts_for(Size) | misfit | no_one_account

// Applies README.md's six rules on sign-ins, in their order.
pub fn attribute(row: Row, tool: Str, register: Register, roster: Roster) -> Attribution
    fails Remark {
  require not row.identifiers().is_empty()
  spec cells = handle_of(row)
  claim if succeeds and result is :counts_for(at) { register.is_for(at, tool) }

  // The harm: a sign-in under one account's login makes an account without that login look used.
  claim if succeeds and result is :counts_for(at) and not register.handle(at).has_login_of(cells) {
    every other, listing in register.listings {
      not (register.is_for(other, tool) and listing.handle.has_login_of(cells))
    }
  }

  // The harm: a sign-in at one address makes the account at another look used.
  claim if succeeds
      and result is :counts_for(at)
      and cells.email.has('@')
      and register.handle(at).email.has('@') {
    spelling_key(register.handle(at).email) == spelling_key(cells.email)
  }

  // With a login and an email, it never goes to an account that has another email.
  claim if succeeds and result is :counts_for(at) and cells.login != "" {
    not register.handle(at).has_other_email(cells)
  }

  // If just one account has its login, it goes there unless the rest of the row says otherwise.
  claim every at in 0..register.listings.size {
    if alone_has_login(register, at, cells, tool) {
      succeeds
        and result == if fits(at, cells, row, register, roster) { :counts_for(at) } else { :misfit }
    }
  }

  // Past rule 1, it stays among the accounts that go by its login, and their emails agree exactly.
  claim if succeeds
      and result is :counts_for(at)
      and register.with_login(cells, tool) returns with_login
      and with_login.size != 1
      and cells.login != "" {
    (with_login.is_empty() or with_login.has(at) or register.handle(at) == cells)
      and (cells.email == ""
        or register.handle(at).email == ""
        or register.handle(at).email == cells.email)
  }

  // Past rule 1, only its email can take it to someone else's account.
  claim if succeeds
      and result is :counts_for(at)
      and register.with_login(cells, tool) returns with_login
      and with_login.size != 1
      and who_signed_in(row, tool, roster) returns person
      and register.holder(at) != person {
    cells.email != "" and register.handle(at).email == cells.email
  }

  given = handle_of(row)
  with_login = register.with_login(given, tool)
  prove if with_login.size > 1 { with_login[0] < with_login[1] }
  prove every at in 0..register.listings.size {
    if alone_has_login(register, at, given, tool) {
      with_login.has(at) and every other in with_login { other == at }
    }
  }

  // 1. Just one account has its login.
  if with_login is [only] {
    return if fits(only, given, row, register, roster) { :counts_for(only) } else { :misfit }
  }

  // 2. The person whom it names has an account with the very same cells. An empty cell says that
  // the account has no login or no email, but a missing column doesn't.
  person = who_signed_in(row, tool, roster)
  held: List<Size> = if person is some(id) { register.held_by(id, tool) } else { [] }
  if row.columns.has(:login) and row.columns.has(:email) {
    if held.first_where(at => register.handle(at) == given) is some(at) { return :counts_for(at) }
  }

  // 3. Its email picks out one account, whoever holds that.
  named = if given.login == "" {
    register.with_email(given.email, tool)
  } else {
    left_by_email(with_login, given, register)
  }

  if named is [only] and register.handle(only).has_same_email(given) { return :counts_for(only) }

  // 4. It can only be that person's: one that it names, or any of theirs if it names none.
  candidates = if with_login.is_empty() and named.is_empty() {
    candidates_held(held, person, given, row, tool, register, roster)
  } else {
    candidates_named(named, person, row, register)
  }

  prove every at in candidates { register.is_for(at, tool) and register.holder(at) == person }

  // 5. If that leaves several, its email or its name has to break the tie.
  at = sole_candidate(candidates, given, row, register) else return :no_one_account

  // 6. It may still have been to an account that wasn't pasted.
  if was_to_another(at, given, register, roster) { :no_one_account } else { :counts_for(at) }
}

spec fn alone_has_login(register: Register, at: Size, given: Handle, tool: Str) -> Bool {
  every other, listing in register.listings {
    (other == at) == (register.is_for(other, tool) and listing.handle.has_login_of(given))
  }
}

// Rule 1: whether the rest of a sign-in agrees with the account that has its login. The staff list
// says whose an email or a name is, and only if it lacks that do the accounts' rows.
fn fits(at: Size, given: Handle, row: Row, register: Register, roster: Roster) -> Bool {
  holder = register.holder(at)
  if register.handle(at).has_other_email(given) { return false }
  [row.cell(:email), row.cell(:name)]
    .filter(text => text != "")
    .all(text => roster.can_mean(text, holder) else register.can_mean(text, holder) else true)
}

// Rule 2: returns the colleague whom the row is about, or else the stranger.
fn who_signed_in(row: Row, tool: Str, roster: Roster) -> PersonId? fails Remark {
  roster.find(row) else roster.find_stranger(row, tool)
}

// Rule 3: of the accounts that share a login, returns those with its email, or else with none.
fn left_by_email(with_login: [Size], given: Handle, register: Register) -> List<Size> {
  if given.email == "" { return with_login }
  with_both = with_login.filter(at => register.handle(at).has_same_email(given))
  if not with_both.is_empty() { return with_both }
  with_login.filter(at => register.handle(at).email == "")
}

// Rule 4: a login or an email that several accounts share doesn't say who signed in, without
// another cell.
fn candidates_named(named: [Size], person: PersonId?, row: Row, register: Register) -> List<Size> {
  claim every at in result { named.has(at) and register.holder(at) == person }

  if named.size > 1 and row.identifiers().size == 1 { return [] }
  named.filter(at => register.holder(at) == person)
}

// Rule 4: none will do if the row names another stranger too. If any of the tool's accounts has an
// address that it gives, only such a one will.
fn candidates_held(
  held: [Size],
  person: PersonId?,
  given: Handle,
  row: Row,
  tool: Str,
  register: Register,
  roster: Roster,
) -> List<Size> {
  claim every at in result { held.has(at) }

  if roster.strangers_named(row, tool).any(stranger => stranger != person) { return [] }
  addressed = given.addresses().flat_map(address => register.with_address(address, tool))
  held.filter(at => addressed.is_empty() or addressed.has(at))
}

// Rule 5: returns the only candidate, or else the only one at its email, or else in its name.
fn sole_candidate(candidates: [Size], given: Handle, row: Row, register: Register) -> Size? {
  claim if result is some(at) { candidates.has(at) }

  if candidates.size <= 1 { return candidates.first() }
  if given.email != "" {
    addressed = candidates.filter(
      at => register.handle(at).has_same_email(given) or register.handle(at).goes_by == given.email
    )
    if addressed is [only] { return only }

    // A login that none of them has can only be that of one whose login wasn't given.
    if given.login != "" and addressed.filter(at => register.handle(at).login == "") is [only] {
      return only
    }
  }

  name = alias(row.cell(:name))
  if candidates.filter(at => register.handle(at).goes_by == name) is [only] { only } else { none }
}

// Rule 6: whether a sign-in shows that it wasn't to this account, even if the holder has no other.
fn was_to_another(at: Size, given: Handle, register: Register, roster: Roster) -> Bool {
  (own, holder) = (register.handle(at), register.holder(at))
  if own.has_other_address(given) { return true }
  if own.has_same_email(given) {
    // The staff list may have an email among the logins, but it's no rival to its own account's
    // login.
    if given.login == "" or own.login == "" { return false }
  } else if given.login != "" and given.email != "" and own.email != "" {
    // Its login is no account's, or rule 3 would have left this one out. So the email is all that
    // could tie the two, and even a placeholder has to agree.
    return true
  }

  given.goes_by != own.goes_by
    and roster.lists_login(holder, given.goes_by)
    and roster.lists_login(holder, own.goes_by)
}
