// The facts that a review is about: who works here, and which accounts they hold.
import time { Date }

pub type PersonId = index of Directory.people
pub type AccountId = index of Directory.accounts

// Someone who's `unlisted` holds an account but isn't on the staff list, such as a robot.
pub type Standing = employed | left | unlisted

pub data JobChange { old_job: Text, date: Date }

pub data Person {
  name: Text,
  email: Text = "",
  job: Text = "",
  standing: Standing = :employed,
  job_changes: List<JobChange> = [],
}

pub type SignIn = on(Date) | unused | unknown

// `login` is the holder as the tool knows them. One person may have several logins to a tool.
pub data Account {
  holder: PersonId,
  tool: Text,
  login: Text,
  role: Text = "",
  is_admin: Bool = false,
  granted: Date? = none,
  last_sign_in: SignIn = :unknown,
}

// Each job and each tool has one spelling throughout, so they can be compared as they're written.
pub data Directory { as_of: Date, people: List<Person>, accounts: List<Account> }
  where every account in accounts { Int(account.holder) < people.size }

pub fn Directory.has(self, id: AccountId) -> Bool { Int(id) < @accounts.size }

pub fn Directory.holder(self, id: AccountId) -> read Person { @people[@accounts[id].holder] }

pub fn Directory.is_employed(self, person: PersonId) -> Bool {
  Int(person) < @people.size and @people[person].standing == :employed
}
