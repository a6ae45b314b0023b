// What a row calls an account, and how two rows' logins and emails compare.
import unicode
import ./sheets { Row }
import ./spelling { alias, spelling_key }

// Case doesn't matter in any part. `login` and `email` may be blank, but `goes_by` falls back from
// the login to the email, and then to the name.
pub data Handle { login: Text, email: Text, goes_by: Text }

pub fn handle_of(row: Row) -> Handle {
  Handle {
    login: unicode.name_key(row.cell(:login)),
    email: unicode.name_key(row.cell(:email)),
    goes_by: alias(row.login()),
  }
}

pub fn Handle.has_login_of(self, other: Handle) -> Bool {
  @login != "" and other.login != "" and @goes_by == other.goes_by
}

// Emails are compared in three ways, since each answers another question. A pair may pass none of
// them, as when one email is blank.

// Does the email pick out this account? Two emails that differ by anything but case make two
// accounts, so it takes the same strict test to choose between those.
pub fn Handle.has_same_email(self, other: Handle) -> Bool { @email != "" and @email == other.email }

// Does the email contradict a login that's right? Only a difference that can be seen is enough.
pub fn Handle.has_other_email(self, other: Handle) -> Bool {
  @email != ""
    and other.email != ""
    and @email != other.email
    and spelling_key(@email) != spelling_key(other.email)
}

// Are these two mailboxes? A placeholder such as "n/a" isn't one. Many tools use an address as the
// login, so that stands in for an email that's missing.
pub fn Handle.has_other_address(self, other: Handle) -> Bool {
  if @email.has('@') and other.email.has('@') { return @has_other_email(other) }
  (these, those) = (@addresses(), other.addresses())
  not these.is_empty() and not those.is_empty() and not these.any(address => those.has(address))
}

pub fn Handle.addresses(self) -> List<Text> {
  [@email, @goes_by].filter(text => text.has('@')).map(text => spelling_key(text))
}
