// The facts that a review is about: who works here, and which accounts they hold.
import time { Date }
import ./earlier { Earlier, EarlierAccount }

// Each is a position in one of a Directory's lists.
pub type PersonId = distinct Int where it >= 0
pub type AccountId = distinct Int where it >= 0

// Someone who's `unlisted` holds an account but isn't on the staff list, such as a robot.
pub type Standing = employed | left | unlisted

pub data JobChange { old_job: Text, date: Date }

pub data Person {
  name: Text,
  email: Text = "",
  job: Text = "",
  standing: Standing = :employed,
  job_changes: List<JobChange> = [],
}

pub type SignIn = on(Date) | unused | unknown

// A position in the earlier review's accounts. An account that `resembles` one has no match, and
// nor has that one, which was to be removed, and had its tool and its login or its holder's name.
pub type Link = matched(Size) | resembles(Size)

// `login` is the holder as the tool knows them. One person may have several logins to a tool.
// Where accounts share a login, `qualifier` tells them apart, usually by giving the email.
// `inactive_statuses` has whatever its rows say in place of "active", such as "Suspended".
// `stranger_email` has the address in a stranger's row, if that isn't already its login.
pub data Account {
  holder: PersonId,
  tool: Text,
  login: Text,
  qualifier: Text? = none,
  role: Text = "",
  is_admin: Bool = false,
  granted: Date? = none,
  last_sign_in: SignIn = :unknown,
  inactive_statuses: List<Text> = [],
  link: Link? = none,
  stranger_email: Text? = none,
}

// `as_of` is the export date of the lists. Each job and each tool has one spelling throughout, so
// they can be compared as they're written.
pub data Directory {
  as_of: Date,
  people: List<Person>,
  accounts: List<Account>,
  earlier: Earlier? = none,
}
  where every account in accounts {
    Int(account.holder) < people.size
      and if account.link is some(:matched(at) | :resembles(at)) {
        earlier is some(review) and at < review.accounts.size
      }
  }

pub fn Directory.has(self, id: AccountId) -> Bool { Int(id) < @accounts.size }

pub fn Directory.account(self, id: AccountId) -> read Account { @accounts[Int(id)] }
pub fn Directory.person(self, id: PersonId) -> read Person { @people[Int(id)] }
pub fn Directory.holder(self, id: AccountId) -> read Person { @person(@account(id).holder) }

pub fn Directory.match_of(self, account: Account) -> read EarlierAccount? {
  some(:matched(at)) = account.link else return none
  (try @earlier).accounts.get(at)
}

// Whether the account is, or may be, one that the earlier review removed.
pub fn Directory.was_to_go(self, account: Account) -> Bool {
  account.link is some(:resembles(_)) or @match_of(account)?.is_removed() == true
}

// Whether the earlier review kept the account's match on its own, in neither kind of batch.
pub fn Directory.was_kept_alone(self, account: Account) -> Bool {
  @match_of(account)?.verdict?.choice == :kept
}

// Returns the directory as it was read from the lists.
pub fn Directory.without_earlier(self) -> Directory {
  Directory { ..self, accounts: @accounts.map(it => Account { ..it, link: none }), earlier: none }
}

pub fn Directory.account_ids(self) -> List<AccountId> {
  List.filled_by(@accounts.size, at => AccountId(at))
}

pub fn Directory.is_employed(self, person: PersonId) -> Bool {
  Int(person) < @people.size and @person(person).standing == :employed
}

pub fn Directory.staff(self) -> List<PersonId> {
  List.filled_by(@people.size, at => PersonId(at)).filter(id => @is_employed(id))
}

// Returns a person's name, with their address if someone else has that name too.
pub fn Directory.name(self, id: PersonId) -> Text {
  person = @person(id)
  has_namesake = @people.count(other => other.name == person.name) > 1
  if has_namesake { "{person.name} ({person.email})" } else { person.name }
}
