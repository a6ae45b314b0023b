import ../company { lists_of }
import ../reading/lists { read_lists }
import ./fixtures {
  ann, bo, bos_wiki, cy, cys_wiki, di, dis_wiki, leaver, leavers_wiki, small_review, today, verdict,
}
import ./review { Review }

test "the last administrator on the staff needs a successor, though a leaver's account remains" {
  var review = small_review()
  review.decide(bos_wiki, verdict(ann, :remove(none)))
  expect review.decide(cys_wiki, verdict(ann, :remove(none))) fails :needs_successor
  review.decide(cys_wiki, verdict(ann, :remove(di)))
  expect review.entry(cys_wiki).successor() == di
}

test "a leaver needs no successor while someone on the staff runs the tool" {
  var review = small_review()
  review.decide(leavers_wiki, verdict(ann, :remove(none)))
  expect review.entry(leavers_wiki).is_removed()
}

test "a successor isn't the reviewer, the holder, a leaver or someone who's losing the tool" {
  var review = small_review()
  review.decide(bos_wiki, verdict(ann, :remove(none)))
  expect review.decide(
    cys_wiki,
    verdict(ann, :remove(each(ann, cy, leaver, bo))),
  ) fails :unfit_successor
}

test "a successor's own account stays for as long as they're named" {
  var review = small_review()
  review.decide(bos_wiki, verdict(ann, :remove(none)))
  review.decide(cys_wiki, verdict(ann, :remove(di)))
  expect review.decide(dis_wiki, verdict(ann, :remove(none))) fails :holder_inherits

  review.withdraw(cys_wiki, ann)
  review.decide(dis_wiki, verdict(ann, :remove(none)))
}

test "an ordinary account has nothing to hand over" {
  var review = small_review()
  expect review.decide(dis_wiki, verdict(ann, :remove(bo))) fails :unfit_successor
}

type Holder = bo | cy | leaver

table Status | text: Str   | works: Bool {
  blank      | ""          | true
  active     | "Active"    | true
  enabled    | " ENABLED " | true
  suspended  | "Suspended" | false
  inactive   | "inactive"  | false
}

data WikiRow { holder: Holder, is_admin: Bool, status: Status }

fn review_of(rows: [WikiRow]) -> Review {
  lists = lists_of(
    staff: "Name,Job,Status\nAnn,Boss\nBo,Clerk\nCy,Clerk\nDi,Clerk\nLeaver,Clerk,left",
    accounts: "Login,Tool,Admin,Account status"
      + rows.map(row => "\n{row.holder.name},Wiki,{row.is_admin},{row.status.text}").join(""),
  )
  Review(read_lists(lists, today).directory, ann)
}

fn can_run_wiki(rows: [WikiRow], holder: Holder) -> Bool {
  theirs = rows.filter(row => row.holder == holder)
  holder != :leaver and theirs.any(row => row.is_admin) and theirs.all(row => row.status.works)
}

// Each step removes someone's account, or else withdraws its removal.
test "in any order, an administrator needs a successor just if no working one would be left" (
  rows: List<WikiRow>,
  steps: List<Holder>,
) {
  var review = review_of(rows), removed = Set<Holder>()
  for holder in steps {
    id = AccountId(
      review.directory.accounts.find_where(it => it.login == holder.name) else continue
    )
    if removed.has(holder) {
      removed.swap_remove(holder)
      review.withdraw(id, ann)
      continue
    }

    removed.add(holder)
    remaining = Holder.all.filter(other => not removed.has(other) and can_run_wiki(rows, other))
    if remaining.is_empty() and rows.any(row => row.holder == holder and row.is_admin) {
      expect review.decide(id, verdict(ann, :remove(none))) fails :needs_successor
      review.decide(id, verdict(ann, :remove(di)))
    } else {
      review.decide(id, verdict(ann, :remove(none)))
    }
  }
}
