// Working out who a row is about. The rules on one's own access and one's own peers rest on this,
// so it refuses a person who's listed twice, and a row that could be either of two people.
import ../rules/directory { JobChange, Person, PersonId }
import ./sheets { Remark, Row }
import ./spelling { alias }

// The strangers who are really on the staff, by the alias of their name, with who each one is.
pub type Marks = Map<Text, PersonId>

// `aliases` has every name, address and login on the staff list, with the people who go by it.
// `logins` has just those from its "Logins" cells, and `name_words` each word of its names.
// `strangers` has everyone else by name, and `stranger_aliases` by each tool and alias of their
// rows.
pub type Roster {
  pub readonly people: List<Person> = [],
  pub readonly marks: Marks,
  aliases: Map<Text, Set<PersonId>> = Map(),
  logins: Set<(PersonId, Text)> = Set(),
  name_words: Map<Text, List<PersonId>> = Map(),
  strangers: Map<Text, PersonId> = Map(),
  stranger_aliases: Map<(Text, Text), Set<PersonId>> = Map(),
}
  claim every person: PersonId {
    every key: Text {
      is_indexed(@aliases, person, key)
        == (is_listed(@people, person)
          and (is_called(@people[Int(person)], key) or @logins.has((person, key))))
    }
  }
  claim every person: PersonId {
    every key: Text {
      if @logins.has((person, key)) { is_listed(@people, person) }
    }
  }
  claim every key, person in @strangers { is_stranger_called(@people, person, key) }
  // A placeholder for an email would make every row that has it one person's.
  claim every person in @people {
    person.standing == :unlisted or person.email == "" or person.email.has('@')
  }
  // Nobody is listed twice, which would make them their own peer and their own colleague.
  claim every later in 0..@people.size {
    every earlier in 0..later { not is_repeat(@people[earlier], @people[later]) }
  }

spec fn is_repeat(one: Person, other: Person) -> Bool {
  one.standing != :unlisted
    and other.standing != :unlisted
    and if one.email != "" and other.email != "" {
      alias(one.email) == alias(other.email)
    } else {
      one.name != "" and alias(one.name) == alias(other.name)
    }
}

spec fn is_indexed(aliases: Map<Text, Set<PersonId>>, person: PersonId, key: Str) -> Bool {
  aliases.get(key) is some(people) and people.has(person)
}

spec fn is_listed(people: [Person], person: PersonId) -> Bool {
  Int(person) < people.size and people[Int(person)].standing != :unlisted
}

spec fn is_stranger_called(people: [Person], person: PersonId, key: Str) -> Bool {
  Int(person) < people.size
    and people[Int(person)].standing == :unlisted
    and alias(people[Int(person)].name) == key
}

// The part of an email before the @ counts as a login.
spec fn is_called(person: Person, key: Str) -> Bool {
  (person.name != "" and alias(person.name) == key)
    or (person.email != "" and alias(person.email) == key)
    or (mailbox(person) != "" and alias(mailbox(person)) == key)
}

fn mailbox(person: Person) -> Text { person.email.cut('@').0 }

// Whether the staff list has this person under this name, email or login.
pub spec fn Roster.knows(self, person: PersonId, text: Str) -> Bool {
  is_indexed(@aliases, person, alias(text))
}

pub spec fn Roster.is_named(self, person: PersonId, row: Row) -> Bool {
  any text in row.identifiers() { @knows(person, text) }
}

// The row names this person, and either gives their address, or has nothing that's only others'.
pub spec fn Roster.is_about(self, person: PersonId, row: Row) -> Bool {
  is_addressed = any text in row.identifiers() { text.has('@') and @knows(person, text) }
  is_undisputed = every text in row.identifiers() {
    @knows(person, text) or every other: PersonId { not @knows(other, text) }
  }

  @is_named(person, row) and (is_addressed or is_undisputed)
}

pub spec fn Roster.names_nobody(self, row: Row) -> Bool {
  every person: PersonId { not @is_named(person, row) }
}

// Each of the two means somebody on the staff list, and nobody goes by both.
spec fn are_rivals(aliases: Map<Text, Set<PersonId>>, one: Str, other: Str) -> Bool {
  opaque

  (any person: PersonId { is_indexed(aliases, person, alias(one)) })
    and (any person: PersonId { is_indexed(aliases, person, alias(other)) })
    and every person: PersonId {
      not (is_indexed(aliases, person, alias(one)) and is_indexed(aliases, person, alias(other)))
    }
}

pub spec fn Roster.has_rival_addresses(self, row: Row) -> Bool {
  (email, login) = (row.cell(:email), row.cell(:login))
  email.has('@') and login.has('@') and are_rivals(@aliases, email, login)
}

pub spec fn Roster.has_rival_cells(self, row: Row) -> Bool {
  any one in row.identifiers() {
    any other in row.identifiers() { are_rivals(@aliases, one, other) }
  }
}

pub spec fn Roster.may_hold(self, person: PersonId, row: Row) -> Bool {
  opaque

  @is_about(person, row)
    or (@names_nobody(row) and match @marks.get(alias(row.name())) {
      some(colleague) => person == colleague
      none => is_stranger_called(@people, person, alias(row.name()))
    })
}

pub proof fn a_mark_settles_the_holder(roster: Roster, holder: PersonId, row: Row) {
  require roster.may_hold(holder, row)
  claim if roster.names_nobody(row) and roster.marks.get(alias(row.name())) is some(colleague) {
    holder == colleague
  }
}

pub fn Roster.new(marks: Marks) -> Roster { Roster { marks } }

pub fn Roster.known_as(self, text: Str) -> List<PersonId> {
  claim every person: PersonId { result.has(person) == @knows(person, text) }
  claim if result.size > 1 { result[0] != result[1] }

  @aliases.get(alias(text))?.keys() else []
}

pub fn Roster.add_staff(edit self, row: Row, person: Person) fails Remark {
  require person.standing != :unlisted
  claim if fails { identical(self, old self) } else { @people == old @people + [person] }
  claim if succeeds {
    every key: Text {
      @logins.has((PersonId(old @people.size), key)) == listed_logins(row).has(key)
    }
  }

  if person.email != "" and not person.email.has('@') {
    fail row.remark("“{person.email}” isn't an email. If there's none, leave the cell empty.")
  }

  if @has_already(person) {
    fail row.remark(
      "{person.name} is listed twice. If they're two people, give each their own email."
    )
  }

  id = PersonId(@people.size)
  @people.push(person)
  index(edit @aliases, person.name, id)
  index(edit @aliases, person.email, id)
  index(edit @aliases, mailbox(person), id)
  index_words(edit @name_words, person.name, id)
  logins = listed_logins(row)
  for at, login in logins {
    invariant every other: PersonId {
      every key: Text {
        @logins.has((other, key))
          == if other == id { logins[..at].has(key) } else { old @logins.has((other, key)) }
      }
    }

    @aliases.get_or_insert(login, Set()).add(id)
    @logins.add((id, login))
  }
}

fn Roster.has_already(self, person: Person) -> Bool {
  claim every other in @people {
    if is_repeat(other, person) { result }
  }

  suspects = @known_as(person.name) + @known_as(person.email)

  // A repeat has the same name or the same email, so the index finds it.
  prove every at, other in @people {
    if is_repeat(other, person) { suspects.has(PersonId(at)) }
  }

  suspects.any(other => may_be_same(@people[Int(other)], person))
}

fn index(edit aliases: Map<Text, Set<PersonId>>, text: Str, person: PersonId) {
  claim every other: PersonId {
    every key: Text {
      is_indexed(aliases, other, key)
        == (is_indexed(old aliases, other, key)
          or (text != "" and other == person and key == alias(text)))
    }
  }

  if text != "" { aliases.get_or_insert(alias(text), Set()).add(person) }
}

fn index_words(edit bearers: Map<Text, List<PersonId>>, name: Str, person: PersonId) {
  for word in alias(name).words() { bearers.get_or_insert(word, []).push(person) }
}

const line_breaks = ["\n", "\r", "\u{b}", "\u{c}", "\u{85}", "\u{2028}", "\u{2029}"]

// Returns the aliases in a staff row's "Logins" cell. A login may have spaces in it.
fn listed_logins(row: Row) -> List<Text> {
  var cell = row.cell(:login).replace(",", ";")
  for line_break in line_breaks { cell = cell.replace(line_break, ";") }
  cell.split(';').list().map(alias).filter(login => login != "")
}

pub fn Roster.add_job_change(edit self, person: PersonId, change: JobChange) {
  @people[Int(person)].job_changes.push(change)
}

// `login` is an alias.
pub fn Roster.lists_login(self, person: PersonId, login: Str) -> Bool {
  @logins.has((person, login))
}

// Two people with a name in common can only be told apart by their addresses.
fn may_be_same(one: Person, other: Person) -> Bool {
  one.email == "" or other.email == "" or alias(one.email) == alias(other.email)
}

// Returns the person on the staff list whom a row is about.
pub fn Roster.find(self, row: Row) -> PersonId? fails Remark {
  claim if succeeds {
    if result is some(person) { @is_about(person, row) } else { @names_nobody(row) }
  }

  // An email that's one person's alone always settles it.
  claim if row.cell(:email).has('@') and @known_as(row.cell(:email)) is [person] {
    succeeds and result == person
  }

  // A row is refused only if it's blank, or could be about either of two people.
  claim if fails and not row.identifiers().is_empty() {
    any one: PersonId {
      any other: PersonId {
        one != other and @is_named(one, row) and @is_named(other, row)
      }
    }
  }

  row.check_identifiers()
  identifiers = row.identifiers()
  for text in identifiers {
    [only] = @known_as(text) else continue

    // Only an address is sure enough to overrule the rest of the row.
    if not text.has('@')
        and identifiers.first_where(other => @is_someone_else(other, only)) is some(other) {
      prove @is_named(only, row) and @is_named(@known_as(other)[0], row)
      fail row.remark(
        "“{text}” and “{other}” are different people on the staff list. Use their email here."
      )
    }

    return only
  }

  shared = try identifiers.first_where(text => @known_as(text).size > 1)
  spec sharers = @known_as(shared)
  prove @is_named(sharers[0], row) and @is_named(sharers[1], row)
  fail row.remark("More than one person goes by “{shared}”. Use their email here.")
}

// Whether this person goes by the text on the staff list, or none if nobody there does.
pub fn Roster.can_mean(self, text: Str, person: PersonId) -> Bool? {
  known = @known_as(text)
  if known.is_empty() { none } else { known.has(person) }
}

fn Roster.is_someone_else(self, text: Str, person: PersonId) -> Bool {
  @can_mean(text, person) == false
}

// Refuses an account's row whose email and login are different colleagues' addresses, since either
// could be only a contact address.
pub fn Roster.check_addresses(self, row: Row) fails Remark {
  claim fails == @has_rival_addresses(row)

  (email, login) = (row.cell(:email), row.cell(:login))
  if not (email.has('@') and login.has('@')) { return }
  (these, those) = (@known_as(email), @known_as(login))
  if these.is_empty() or those.is_empty() or these.any(person => those.has(person)) { return }
  fail row.remark(
    "The email here is {@names(these)}'s address, but the login is {@names(those)}'s. Give only the holder's."
  )
}

// Returns a notice if the address that makes an account `holder`'s has overruled other cells.
pub fn Roster.overruling(self, row: Row, holder: PersonId) -> Remark? {
  claim if @has_rival_cells(row) { result is not none }
  claim if result is some(notice) { notice.sheet == row.sheet and notice.line == row.line }

  overruled = row.identifiers().filter(text => @is_someone_else(text, holder))
  if overruled.is_empty() { return none }
  meanings = overruled.map(text => "“{text}” means {@names(@known_as(text))}").join(" and ")
  row.remark("This account is taken to be {@names([holder])}'s, by its address, though {meanings}.")
}

// A name that several people go by has the email after it.
fn Roster.names(self, people: [PersonId]) -> Text {
  people
    .map(id => {
      person = @people[Int(id)]
      is_shared = @known_as(person.name).size > 1 and person.email != ""
      if is_shared { "{person.name} ({person.email})" } else { person.name }
    })
    .join(" or ")
}

// Whether only the start of their email makes a row this person's, while the rest of the row or a
// colleague's name suggests someone else.
pub fn Roster.is_doubtful(self, row: Row, person: PersonId) -> Bool {
  guess = alias(mailbox(@people[Int(person)]))
  theirs = row.identifiers().filter(text => @known_as(text).has(person))
  if theirs.any(text => alias(text) != guess) { return false }
  if @lists_login(person, guess) or alias(@people[Int(person)].name) == guess { return false }
  theirs.size < row.identifiers().size
    or (@name_words.get(guess) is some(bearers) and bearers.any(other => other != person))
}

// Returns the holder of an account whose row names nobody on the staff list. Strangers are told
// apart by name, since many may have a login such as "admin", or an email such as "n/a".
pub fn Roster.add_stranger(edit self, row: Row, tool: Str) -> PersonId {
  claim if old @names_nobody(row) { @may_hold(result, row) and not @has_rival_cells(row) }

  key = alias(row.name())
  if not @marks.has(key) and not @strangers.has(key) {
    @strangers[key] = PersonId(@people.size)
    @people.push(Person { name: row.name(), email: row.cell(:email), standing: :unlisted })
  }

  id = @marks.get(key) else @strangers[key]
  for text in row.identifiers() {
    @stranger_aliases.get_or_insert((tool, alias(text)), Set()).add(id)
  }

  id
}

// Returns the strangers whose accounts with this tool have any of a row's name, email and login.
pub fn Roster.strangers_named(self, row: Row, tool: Str) -> List<PersonId> {
  named =
    row.identifiers().flat_map(text => @stranger_aliases.get((tool, alias(text)))?.keys() else [])
  Set.of(named).keys()
}

// Returns the stranger whose sign-in this is, or none if it could be any of several.
pub fn Roster.find_stranger(self, row: Row, tool: Str) -> PersonId? {
  named = @strangers_named(row, tool)
  if named is [only] { return only }
  key = alias(row.name())
  namesake = @marks.get(key) else try @strangers.get(key)
  if named.has(namesake) { namesake } else { none }
}
