// A tiny company for the tests of the rules.
import time { Date }
import ./directory { Account, AccountId, Directory, Person, PersonId }
import ./entry { Choice, Pass, Verdict }
import ./review { Review }

pub const today = Date { year: 2027, month: 1, day: 8 }

pub const ann = PersonId(0)
pub const bo = PersonId(1)
pub const cy = PersonId(2)
pub const di = PersonId(3)
pub const leaver = PersonId(4)

pub const anns_mail = AccountId(0)
pub const bos_wiki = AccountId(1)
pub const cys_wiki = AccountId(2)
pub const dis_wiki = AccountId(3)
pub const leavers_wiki = AccountId(4)

// Ann leads. Bo, Cy and the leaver administer the wiki, and Di only uses it.
pub fn small_review() -> Review {
  var people = ["Ann", "Bo", "Cy", "Di"].map(name => Person { name, job: "Clerk" })
  people.push(Person { name: "Ed", job: "Clerk", standing: :left })
  accounts: List<Account> = [
    Account { holder: ann, tool: "Mail", login: "ann" },
    Account { holder: bo, tool: "Wiki", login: "bo", is_admin: true },
    Account { holder: cy, tool: "Wiki", login: "cy", is_admin: true },
    Account { holder: di, tool: "Wiki", login: "di" },
    Account { holder: leaver, tool: "Wiki", login: "ed", is_admin: true },
  ]

  Review(Directory { as_of: today, people, accounts }, ann)
}

pub fn verdict(reviewer: PersonId, choice: Choice) -> Verdict {
  Verdict { choice, reviewer, date: today }
}

pub fn pass(sender: PersonId, recipient: PersonId) -> Pass {
  Pass { sender, recipient, date: today }
}
