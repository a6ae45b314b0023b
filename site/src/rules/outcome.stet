// How each account has ended up, and what's being asked of other people.
import ./directory { AccountId, PersonId }
import ./entry { Entry }
import ./review { Review }

pub table Outcome | label: Str {
  remove          | "Remove"
  unreviewed      | "Unreviewed"
  keep            | "Keep"
}

// An account that was passed on is unreviewed until its new reviewer gives a verdict.
pub fn outcome_of(entry: Entry) -> Outcome {
  claim (result == :unreviewed) == (entry.verdict is none)
  claim (result == :remove) == entry.is_removed()

  verdict = entry.verdict else return :unreviewed
  match verdict.choice {
    :keep => :keep
    :remove(_) => :remove
  }
}

pub fn accounts_with(review: Review, outcome: Outcome) -> List<AccountId> {
  claim every id: AccountId {
    result.has(id) == (review.directory.has(id) and outcome_of(review.entry(id)) == outcome)
  }

  claim every at in 1..result.size { result[at - 1] < result[at] }

  var found = List<AccountId>()
  for id in review.directory.account_ids() {
    if outcome_of(review.entry(id)) == outcome { found.push(id) }
  }

  found
}

pub proof fn each_account_is_on_one_list(review: Review, id: AccountId) {
  require review.directory.has(id)

  claim if accounts_with(review, :keep) returns kept
      and accounts_with(review, :remove) returns removed
      and accounts_with(review, :unreviewed) returns unreviewed {
    not (kept.has(id) and removed.has(id))
      and unreviewed.has(id) != (kept.has(id) or removed.has(id))
  }
}

// What one person is asked to do: judge some accounts, and take over from some administrators.
pub data Handover {
  key recipient: PersonId,
  to_review: List<AccountId> = [],
  to_take_over: List<AccountId> = [],
}

pub fn handovers(review: Review) -> List<Handover> {
  var by_recipient = Map<PersonId, Handover>()
  for id in review.directory.account_ids() {
    entry = review.entry(id)
    if entry.successor() is some(recipient) {
      by_recipient.get_or_insert(recipient, Handover { recipient }).to_take_over.push(id)
    } else if entry.verdict is none and entry.passes.last()?.recipient is some(recipient) {
      by_recipient.get_or_insert(recipient, Handover { recipient }).to_review.push(id)
    }
  }

  by_recipient.values()
}
