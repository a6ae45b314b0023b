import ./directory { Account, Person }
import ./fixtures { today }

type Job = clerk | cook

// `logins` says whether each of the colleague's accounts with the tool is an administrator's.
data Colleague { job: Job, has_left: Bool, logins: List<Bool> }

test "a comparison matches a count of the colleagues, however many logins anyone has" (
  colleagues: List<Colleague>,
  job: Job,
) {
  me = Colleague { job: :clerk, has_left: false, logins: [true, false] }
  var people = List<Person>(), accounts = List<Account>()
  for at, it in colleagues + [me] {
    people.push(Person {
      name: "Sam",
      job: it.job.name,
      standing: if it.has_left { :left } else { :employed },
    })

    account = Account { holder: PersonId(at), tool: "Mail", login: "sam", is_admin: true }
    accounts.push(account)
    for is_admin in it.logins { accounts.push(Account { ..account, tool: "Wiki", is_admin }) }
  }

  directory = Directory { as_of: today, people, accounts }
  found = compare(directory, PersonId(colleagues.size), job.name, usage_by_tool(directory)["Wiki"])
  alike = colleagues.filter(it => it.job == job and not it.has_left)
  expect found.holders == Share { count: alike.count(it => it.logins.size > 0), total: alike.size }
  expect found.admins == Share { count: alike.count(it => it.logins.has(true)), total: alike.size }
}
