// How each account has ended up.
import ./directory { AccountId }
import ./entry { Entry }
import ./review { Review }

// What the page gives under "Verdict".
pub table VerdictKind | label: Str {
  remove              | "Remove"
  unreviewed          | "Unreviewed"
  keep                | "Keep"
}

// An account that was passed on is unreviewed until its new reviewer gives a verdict.
pub fn verdict_kind(entry: Entry) -> VerdictKind {
  claim (result == :unreviewed) == (entry.verdict is none)
  claim (result == :remove) == entry.is_removed()

  verdict = entry.verdict else return :unreviewed
  match verdict.choice {
    :keep => :keep
    :remove(_) => :remove
  }
}

pub fn accounts_with(review: Review, kind: VerdictKind) -> List<AccountId> {
  claim every id: AccountId {
    result.has(id) == (review.directory.has(id) and verdict_kind(review.entry(id)) == kind)
  }

  claim every at in 1..result.size { result[at - 1] < result[at] }

  // This follows from the order, but the proof of `lines_with` in reports/ledger.stet needs it.
  claim every id: AccountId { result.count_of(id) <= 1 }

  var found = List<AccountId>()
  for id in review.directory.account_ids() {
    if verdict_kind(review.entry(id)) == kind { found.push(id) }
  }

  found
}

pub proof fn each_account_is_on_one_list(review: Review, id: AccountId) {
  require review.directory.has(id)

  claim if accounts_with(review, :keep) returns kept
      and accounts_with(review, :remove) returns removed
      and accounts_with(review, :unreviewed) returns unreviewed {
    not (kept.has(id) and removed.has(id))
      and unreviewed.has(id) != (kept.has(id) or removed.has(id))
  }
}
