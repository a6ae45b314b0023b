import time { Date }
import ./directory { Person, PersonId }
import ./fixtures { today }
import ./peers { usage_by_tool }

fn days_ago(days: Int) -> Date { today.plus_days(-days) else panic("that's a date") }

const clerk = Person { name: "Ann", job: "Clerk" }
const crm = Account { holder: PersonId(0), tool: "CRM", login: "ann" }

fn moved(changes: List<JobChange>) -> Person { Person { ..clerk, job_changes: changes } }
fn left_job(old_job: Str, days: Int) -> JobChange { JobChange { old_job, date: days_ago(days) } }

// Each letter is a colleague, who administers the tool (A), has it (y), lacks it (n), or has it and
// has left (L). The `movers` are more clerks, who have each made `their_move`.
fn findings_among(
  person: Person,
  account: Account,
  clerks: Str,
  sellers: Str = "",
  movers: Str = "",
  their_move: JobChange = JobChange { old_job: "Seller", date: today },
) -> List<Finding> {
  var people: List<Person> = [person], accounts: List<Account> = [account]
  groups = [("Clerk", clerks, false), ("Seller", sellers, false), ("Clerk", movers, true)]
  for (job, letters, have_moved) in groups {
    for letter in letters.chars {
      holder = PersonId(people.size)
      people.push(Person {
        name: "Other",
        job,
        standing: if letter == 'L' { :left } else { :employed },
        job_changes: if have_moved { [their_move] } else { [] },
      })

      if letter != 'n' {
        accounts.push(Account { ..crm, holder, is_admin: letter == 'A' })
      }
    }
  }

  directory = Directory { as_of: today, people, accounts }
  findings_for(directory, account, usage_by_tool(directory)["CRM"])
}

fn share(count: Size, total: Size) -> Share { Share { count, total } }

test "a tool is rare when at most a third of the others have it" {
  expect findings_among(clerk, crm, "n") == [:rare(share(0, 1))]
  expect findings_among(clerk, crm, "ynn") == [:rare(share(1, 3))]
  expect findings_among(clerk, crm, "yynnn") == []
}

test "leavers and people in other jobs aren't peers" {
  expect findings_among(clerk, crm, "LLn", sellers: "yy") == [:rare(share(0, 1))]
  expect findings_among(clerk, crm, "L", sellers: "yy") == [:no_peers]
}

test "being an administrator can be rare when the tool isn't" {
  admin = Account { ..crm, is_admin: true }
  expect findings_among(clerk, admin, "Ayy") == [:rare_admin(share(1, 3))]
  expect findings_among(clerk, admin, "AAy") == []
}

test "access is left over if it was usual in the old job and isn't in the new" {
  move = left_job("Seller", 200)
  expect findings_among(moved([move]), crm, "nn", sellers: "yn")
    == [:leftover(move, 0), :rare(share(0, 2))]
  expect findings_among(moved([move]), crm, "", sellers: "y") == [:leftover(move, 0), :no_peers]
  expect findings_among(moved([move]), crm, "yn", sellers: "yy") == []
  expect findings_among(moved([move]), crm, "nn", sellers: "ynn") == [:rare(share(0, 2))]
}

test "an administrator's rights can be left over in a tool that everyone has" {
  move = left_job("Seller", 200)
  expect findings_among(moved([move]), Account { ..crm, is_admin: true }, "yy", sellers: "A")
    == [:leftover(move, 0), :rare_admin(share(0, 2))]
  expect findings_among(moved([move]), crm, "yy", sellers: "A") == []
}

test "access that was granted with the new job isn't left over" {
  granted = Account { ..crm, granted: days_ago(200) }
  expect findings_among(moved([left_job("Seller", 200)]), granted, "n", sellers: "y")
    == [:rare(share(0, 1))]
}

test "a move that's still to come, or that's been reversed, leaves nothing over" {
  granted = Account { ..crm, granted: days_ago(900) }
  move = each(left_job("Seller", -1), left_job("Clerk", 200))
  expect findings_among(moved([move]), granted, "n", sellers: "y") == [:rare(share(0, 1))]
}

test "of several moves in any order, the one that explains the access is named" {
  moves: List<JobChange> = [left_job("Cook", 100), left_job("Seller", 500), left_job("Porter", 300)]
  expect findings_among(moved(moves), crm, "n", sellers: "y")[0] == :leftover(moves[1], 0)

  granted = Account { ..crm, granted: days_ago(400) }
  expect findings_among(moved(moves), granted, "n", sellers: "y")[0] == :leftover(moves[2], 0)
}

test "a teammate is left out only for a move from the same job, by the day of the export" {
  move = left_job("Seller", 200)
  cases: List<(JobChange, List<Finding>)> = [
    (left_job("Seller", -1), []),
    (left_job("Cook", 200), []),
    (left_job("Seller", 0), [Finding.leftover(move, 2)]),
  ]
  for (theirs, expected) in cases {
    expect findings_among(moved([move]), crm, "n", sellers: "y", movers: "yyL", their_move: theirs)
      == expected
  }
}

test "if only movers are left, access is left over just when it's usual in the old job" {
  move = left_job("Seller", 200)
  granted = Account { ..crm, granted: days_ago(900) }
  expect findings_among(moved([move]), granted, "", sellers: "y", movers: "y")
    == [:leftover(move, 1)]
  expect findings_among(moved([move]), granted, "", sellers: "n", movers: "y") == []
}

test "movers don't vouch for each other's admin rights" {
  (move, admin) = (left_job("Seller", 200), Account { ..crm, is_admin: true })
  expect findings_among(moved([move]), admin, "y", sellers: "A", movers: "A")
    == [:leftover(move, 1)]
  expect findings_among(moved([move]), admin, "A", sellers: "A", movers: "A") == []
}

test "what's left over among all the peers still is, and every peer counts for the other findings" {
  move = left_job("Seller", 200)
  expect findings_among(moved([move]), crm, "y", sellers: "y", movers: "nn")
    == [:leftover(move, 0), :rare(share(1, 3))]
}

test "an account is dormant from its ninetieth idle day" {
  for (days, expected) in [(89, List<Finding>()), (90, [:dormant(90)]), (-4000, [])] {
    expect findings_among(clerk, Account { ..crm, last_sign_in: :on(days_ago(days)) }, "y")
      == expected
  }
}

test "a missing sign-in date matters only if the tool reports others" {
  expect sign_in_finding(crm, today, Usage { has_sign_ins: true }) == :no_sign_in_date
  expect sign_in_finding(crm, today, Usage {}) is none
}

test "an account stands out if its holder isn't on the staff, however usual the tool" {
  unused = Account { ..crm, last_sign_in: :unused }
  expect findings_among(Person { ..clerk, standing: :left }, unused, "yy")
    == [:holder_left, :unused]
  expect findings_among(Person { name: "bot", standing: :unlisted }, crm, "yy")
    == [:holder_unlisted]
}
