import ./directory { Account, Directory, Person }
import ./entry { Choice }
import ./fixtures { ann, bo, cy, pass, today, verdict }
import ./matching { with_earlier }
import ./queue { queue_for }
import ./summary { summarize }

const figma = AccountId(0)

// Bo is the only Designer, and has the only account.
fn lists() -> Directory {
  Directory {
    as_of: today,
    people: [
      Person { name: "Ann" },
      Person { name: "Bo Ek", job: "Designer" },
      Person { name: "Cy" },
    ],
    accounts: [Account { holder: bo, tool: "Figma", login: "bo", role: "Member" }],
  }
}

fn after(take review: Review, directory: Directory, lead: PersonId = ann) -> Review {
  review.sign_off(review.lead, today)
  Review(with_earlier(directory, summarize(review) else panic("it's signed")), lead)
}

fn judged(take review: Review, choice: Choice = :keep) -> Review {
  review.decide(figma, Verdict { ..verdict(ann, choice), note: "Why" })
  review
}

fn kept() -> Review { judged(Review(lists(), ann)) }

// Whether it's offered, which has to be just when keeping it again is accepted.
fn is_offered(review: Review, reviewer: PersonId = ann) -> Bool {
  offered = offer_to_keep_again(review, queue_for(review, assess(review.directory), reviewer))
  var trial = copy review
  keep_again(edit trial, Map.of([figma], id => (id, "")), reviewer, today) catch _ {
    expect trial == review
  }

  expect offered.has(figma) == (trial != review)
  offered.has(figma)
}

test "an exception is offered to whoever it awaits, unless it's hers" {
  var review = after(kept(), lists())
  expect is_offered(review) and not is_offered(review, reviewer: cy)
  review.pass_on(figma, pass(ann, cy))
  expect is_offered(review, reviewer: cy) and not is_offered(review)
  expect not is_offered(after(kept(), lists(), lead: bo), reviewer: bo)
}

type Change = respelled | renamed | promoted | new_role | made_admin | idle | joined

test "any change but one of spelling means a look of its own" {
  change = Change.all[each(0..Change.all.size)]
  var (people, account) = (lists().people, lists().accounts[0])
  match change {
    :respelled => (people[1].name, people[1].job, account.role) = ("EK, Bo", "designer", "MEMBER")
    :renamed => people[1].name = "Bo Ray"
    :promoted => people[1].job = "Senior Designer"
    :new_role => account.role = "Editor"
    :made_admin => account.is_admin = true
    :idle => account.last_sign_in = :unused
    :joined => people[2].job = "Designer"
  }

  changed = Directory { as_of: today, people, accounts: [account] }
  expect is_offered(after(kept(), changed)) == (change == :respelled)
  if change != :made_admin {
    expect is_offered(after(judged(Review(changed, ann)), lists())) == (change == :respelled)
  }
}

test "an account that was unreviewed or removed isn't offered, nor one kept despite a removal" {
  expect not is_offered(after(Review(lists(), ann), lists()))
  not_done = after(judged(Review(lists(), ann), choice: :remove(none)), lists())
  expect not is_offered(not_done)
  relented = after(judged(not_done), lists())
  expect not is_offered(relented)
  expect is_offered(after(judged(relented), lists()))
}

test "no account is kept again twice running" {
  var second = after(kept(), lists())
  keep_again(edit second, Map.of([figma], id => (id, "")), ann, today)
  again = second.entry(figma).verdict else panic("it was kept")
  var third = after(second, lists())
  expect not is_offered(third)
  expect third.decide(figma, again) fails :cant_keep_in_batch
}
