// Working out who a row is about. The rules on one's own access and one's own peers rest on this,
// so it refuses a person who's listed twice, and a row that could be either of two people.
import unicode
import ../rules/directory { Person, PersonId }
import ./sheets { Remark, Row }

// `aliases` has every name, address and login on the staff list, with the people who go by it.
// `logins` has just those from its "Logins" cells. `strangers` has the aliases of everyone else.
pub type Roster {
  pub people: List<Person> = [],
  aliases: Map<Text, Set<PersonId>> = Map(),
  logins: Set<(PersonId, Text)> = Set(),
  strangers: Map<Text, PersonId> = Map(),
}

pub fn Roster.new() -> Roster { Roster {} }

// "LEE, Ann" and "Ann  Lee" are the same alias.
pub fn alias(text: Str) -> Text {
  (family, given) = text.cut(',')
  unicode.name_key("{given else ""} {family}".replace("\u{a0}", " ").words().list().join(" "))
}

fn Roster.known_as(self, text: Str) -> List<PersonId> { @aliases.get(alias(text))?.keys() else [] }

pub fn Roster.add_staff(edit self, row: Row, person: Person) fails Remark {
  for other in @known_as(person.name) + @known_as(person.email) {
    if may_be_same(@people[Int(other)], person) {
      fail row.remark(
        "{person.name} is listed twice. If they're two people, give each their own email."
      )
    }
  }

  (mailbox, _) = person.email.cut('@')
  var names: List<Text> = [person.name, person.email, mailbox]
  logins = row.cell(:login).replace(",", " ").replace(";", " ")
  for login in logins.words() { names.push(login) }
  id = PersonId(@people.size)
  @people.push(person)
  for name in names {
    if name != "" { @aliases.get_or_insert(alias(name), Set()).add(id) }
  }

  for login in logins.words() { @logins.add((id, alias(login))) }
}

// `login` is an alias.
pub fn Roster.lists_login(self, person: PersonId, login: Str) -> Bool {
  @logins.has((person, login))
}

// Two people with a name in common can only be told apart by their addresses.
fn may_be_same(one: Person, other: Person) -> Bool {
  one.email == "" or other.email == "" or alias(one.email) == alias(other.email)
}

// Returns the person on the staff list whom a row is about.
pub fn Roster.find(self, row: Row) -> PersonId? fails Remark {
  identifiers = row.identifiers()
  if identifiers.is_empty() { fail row.remark("This row doesn't say who it's about.") }
  for text in identifiers {
    [only] = @known_as(text) else continue

    // Only an address is sure enough to overrule the rest of the row.
    if not text.has('@')
        and identifiers.first_where(other => @is_someone_else(other, only)) is some(other) {
      fail row.remark(
        "“{text}” and “{other}” are different people on the staff list. Use their email here."
      )
    }

    return only
  }

  shared = try identifiers.first_where(text => @known_as(text).size > 1)
  fail row.remark("More than one person goes by “{shared}”. Use their email here.")
}

fn Roster.is_someone_else(self, text: Str, person: PersonId) -> Bool {
  known = @known_as(text)
  not known.is_empty() and not known.has(person)
}

pub fn Roster.find_unlisted(self, row: Row) -> PersonId? {
  for text in row.identifiers() {
    if @strangers.get(alias(text)) is some(stranger) { return stranger }
  }

  none
}

// An account is reviewed even if its holder isn't on the staff list.
pub fn Roster.add_unlisted(edit self, row: Row) -> PersonId {
  identifiers = row.identifiers()
  name = identifiers.last() else panic("`find` refuses a row that names nobody")
  id = PersonId(@people.size)
  @people.push(Person { name, email: row.cell(:email), standing: :unlisted })
  for text in identifiers { @strangers[alias(text)] = id }
  id
}
