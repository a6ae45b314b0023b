import ../company { lists_of, spell_out }
import ../reading/lists { read_lists }
import ../reports/ledger { notes_on }
import ./directory { Account, Directory }
import ./fixtures { ann, bo, cy, di, leaver, pass, small_review, today, verdict }

// Ann leads the small review's people, who hold these accounts.
fn review_of(accounts: [Account]) -> Review {
  Review(Directory { ..small_review().directory, accounts }, ann)
}

fn member(holder: PersonId, tool: Str) -> Account { Account { holder, tool, login: "login" } }

fn admin(holder: PersonId, tool: Str) -> Account {
  Account { ..member(holder, tool), is_admin: true }
}

fn ids(positions: [Size]) -> List<AccountId> { positions.map(at => AccountId(at)) }

fn notes_for(accounts: [AccountId]) -> Map<AccountId, Text> {
  Map.of(accounts, id => (id, "Note {id}"))
}

// Of the leaver's four accounts, the second is kept and the third is with Bo. The fifth is Bo's.
fn half_done() -> Review {
  leavers = ["Wiki", "Mail", "Bank", "Chat"].map(tool => member(leaver, tool))
  var review = review_of(leavers + [member(bo, "Wiki")])
  review.decide(AccountId(1), verdict(ann, :keep))
  review.pass_on(AccountId(2), pass(ann, bo))
  review
}

test "the offer has the holder's accounts that await the reviewer, with the card's first" {
  expect offer_to_remove_all(half_done(), AccountId(0), ann) == ids([0, 3])
  expect offer_to_remove_all(half_done(), AccountId(3), ann) == ids([3, 0])
  expect offer_to_remove_all(half_done(), AccountId(2), bo) == ids([2])
}

test "each removal has its own note, and the record says that it was in a batch" {
  var review = half_done()
  remove_all(edit review, AccountId(0), notes_for(ids([0, 3])), ann, today)
  expect review.entry(AccountId(3)).verdict
    == Verdict { choice: :remove(none), reviewer: ann, date: today, note: "Note 3", is_batch: true }
  expect notes_on(review, AccountId(0)) == ["Removed in a batch.", "Reason: “Note 0”"]
}

test "an account that's decided, passed on, another person's or unknown stops the whole batch" {
  var review = half_done()
  (card, other) = each((0, 1), (0, 2), (0, 4), (0, 99), (99, 3))
  notes = notes_for(ids([0, other]))
  expect remove_all(edit review, AccountId(card), notes, ann, today) fails :cant_remove_in_batch
  expect review == half_done()
}

test "a reviewer can't remove her own accounts" {
  var review = review_of([member(ann, "Wiki"), member(ann, "Mail")])
  expect held_back(review, ids([0, 1]), ann).values() == [Refusal.own_access, :own_access]
  expect remove_all(edit review, AccountId(0), notes_for(ids([0, 1])), ann, today) fails :own_access
}

test "of one person's two accounts that run a tool, the second needs a successor" {
  before = review_of([admin(bo, "Wiki"), admin(bo, "Wiki"), admin(bo, "Mail"), admin(cy, "Mail")])
  expect held_back(before, ids([0, 1, 2]), ann).map((id, why) => (Int(id), why))
    == [(1, Refusal.needs_successor)]

  var review = copy before
  notes = notes_for(ids([0, 1, 2]))
  expect remove_all(edit review, AccountId(0), notes, ann, today) fails :needs_successor
  expect review == before
}

test "a successor keeps the tool that they're to take over" {
  var review = review_of([member(di, "Mail"), member(di, "Wiki"), admin(bo, "Wiki")])
  review.decide(AccountId(2), verdict(ann, :remove(di)))
  expect held_back(review, ids([0, 1]), ann).map((id, why) => (Int(id), why))
    == [(1, Refusal.holder_inherits)]
}

// Returns the positions that each card offers.
fn offers(rows: Str, is_older: Bool = false) -> List<List<Int>> {
  lists = lists_of(
    staff: "Name,Email,Job\nAnn,ann@x,Boss\nBo,bo@x,Clerk\nCy,cy@x,Clerk\nCy,cy2@x,Clerk",
    accounts: "Name,Login,Email,Tool\n" + spell_out(rows),
  )
  found = read_lists(lists, today).directory
  review = Review(if is_older { older_saves.without_stranger_emails(found) } else { found }, ann)
  found.account_ids().map(card => offer_to_remove_all(review, card, ann).map(id => Int(id)))
}

test "namesakes with different addresses are different people, on the staff or not" {
  rows = each(
    "Flo,,flo@a,Wiki / Flo,,flo@b,Mail / Flo,,FLO@A,Bank",
    "Flo,flo,flo@a,Wiki / Flo,flo,flo@b,Mail / Flo,fh@tool,flo@a,Bank",
    ",admin,flo@a,Wiki / ,admin,gus@b,Mail / ,admin,flo@a,Bank",
    "Cy,,cy@x,Wiki / Cy,,cy2@x,Mail / Cy,,cy@x,Bank",
  )
  expect offers(rows) == [[0, 2], [1], [2, 0]]
}

test "a stranger's row with no address goes with the rest, unless it could be either of two's" {
  expect offers("Flo,flo,flo@a,Wiki / Flo,fh,n/a,Mail") == [[0, 1], [1, 0]]
  expect offers("Flo,,flo@a,Wiki / Flo,,,Mail / Flo,,flo@b,Bank") == [[0], [1], [2]]
}

test "a colleague's accounts are theirs under any address" {
  expect offers("Bo,,bo@x,Wiki / Bo,,bo@home,Mail") == [[0, 1], [1, 0]]
}

test "a review that an older version saved tells strangers apart by the addresses on their cards" {
  rows = each(",Guest,g1@a,Wiki / ,Guest,g2@b,Wiki", "Flo,,flo@a,Wiki / Flo,,flo@b,Mail")
  expect offers(rows, is_older: true) == [[0], [1]]
}

type Holder = ann | bo | cy | di | leaver
type Answer = waiting | keep | remove | leave_to(Holder) | pass_to(Holder)
data Row { holder: Holder, is_wiki: Bool, is_admin: Bool, is_suspended: Bool, answer: Answer }

fn Holder.id(self) -> PersonId { PersonId(Int(self)) }

// Leaves waiting an account whose answer the rules refuse.
fn play(rows: [Row]) -> Review {
  var review = review_of(rows.map(row => Account {
    ..member(row.holder.id(), if row.is_wiki { "Wiki" } else { "Mail" }),
    is_admin: row.is_admin,
    inactive_statuses: if row.is_suspended { ["Suspended"] } else { [] },
  }))

  for at, row in rows {
    {
      match row.answer {
        :waiting => continue
        :keep => review.decide(AccountId(at), verdict(ann, :keep))
        :remove => review.decide(AccountId(at), verdict(ann, :remove(none)))
        :leave_to(heir) => review.decide(AccountId(at), verdict(ann, :remove(heir.id())))
        :pass_to(other) => review.pass_on(AccountId(at), pass(ann, other.id()))
      }
    } catch _ {
      continue
    }
  }

  review
}

test "what isn't held back is accepted, and the rest couldn't be removed one by one either" (
  rows: List<Row>,
) {
  before = play(rows)
  for card in before.directory.account_ids() {
    var review = copy before
    reviewer = review.reviewer(card)
    offered = offer_to_remove_all(review, card, reviewer)
    refusals = held_back(review, offered, reviewer)
    going = offered.filter(id => not refusals.has(id))
    remove_all(edit review, card, notes_for(going), reviewer, today)
    expect review.directory.account_ids().filter(id => review.entry(id) != before.entry(id))
      == going.sorted()
    for id, reason in refusals {
      review.decide(id, verdict(reviewer, :remove(none))) catch refusal { expect refusal == reason }
      expect review.awaits(id, reviewer)
    }
  }
}
