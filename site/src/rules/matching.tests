import ./directory { Person, PersonId }
import ./fixtures { today }

// Each account is written as "tool/login/holder".
fn links(then: [Str], now: [Str]) -> List<Link?> {
  before = then
    .map(text => text.split('/').list())
    .map(it => EarlierAccount { tool: it[0], login: it[1], holder: it[2] })
  rows = now.map(text => text.split('/').list())
  directory = Directory {
    as_of: today,
    people: rows.map(it => Person { name: it[2] }),
    accounts: List.filled_by(rows.size, at => Account {
      holder: PersonId(at),
      tool: rows[at][0],
      login: rows[at][1],
    }),
  }

  earlier = Earlier { as_of: today, lead: "Ann", signed: today, accounts: before }
  linked = with_earlier(directory, earlier)
  expect linked.without_earlier() == directory
  linked.accounts.map(account => account.link)
}

const first = some(Link.matched(0))
const second = some(Link.matched(1))

test "a tool and a login match whatever their case and spacing, and whoever holds them" {
  expect links(["Pay roll/bo ek/Bo"], ["PAY \u{a0}ROLL/Bo  Ek/Cy"]) == [first]
  expect links(["Wiki/bo/Bo"], ["Mail/bo/Bo", "Wiki/bek/Bo"]) == [none, none]
}

test "if either review has several with a login, the names have to agree" {
  expect links(["Wiki/guest/Bo Ek", "Wiki/guest/Cy Oh"], ["Wiki/guest/OH, Cy"]) == [second]
  expect links(["Wiki/guest/Bo", "Wiki/guest/Cy"], ["Wiki/guest/Di"]) == [none]
  expect links(["Wiki/guest/Bo"], ["Wiki/guest/Cy", "Wiki/guest/Bo"]) == [none, first]
}

test "if the names still leave several, none of those matches" {
  expect links(["Wiki/g/Bo", "Wiki/g/Cy"], ["Wiki/g/Bo", "Wiki/g/Bo", "Wiki/g/Cy"])
    == [none, none, second]
  expect links(["Wiki/g/Bo", "Wiki/g/Bo", "Wiki/g/Bo"], ["Wiki/g/Bo"]) == [none]
}
