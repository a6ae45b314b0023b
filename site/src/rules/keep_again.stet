// The batch "Keep again", for the exceptions that the earlier review looked at and kept.
import time { Date }
import ../reading/spelling { alias, spelling_key }
import ./directory { Account, AccountId, Directory, PersonId }
import ./entry { Verdict }
import ./findings { lone_finding }
import ./oddness { are_findings_of, has_only }
import ./queue { Assessment, assess }
import ./review { Refusal, Review }

// README.md's rule, for an account that awaits this reviewer.
spec fn is_as_it_was(directory: Directory, account: Account, reviewer: PersonId) -> Bool {
  holder = directory.person(account.holder)
  directory.match_of(account) is some(then)
    and then.verdict is some(verdict)
    and verdict.choice == :kept
    and then.exception is some(exception)
    and alias(then.holder) == alias(holder.name)
    and spelling_key(exception.job) == spelling_key(holder.job)
    and spelling_key(exception.role) == spelling_key(account.role)
    and has_only(exception.finding, directory, account)
    and account.holder != reviewer
    and not account.is_admin
}

spec fn may_keep_again(review: Review, id: AccountId, reviewer: PersonId) -> Bool {
  review.directory.has(id)
    and review.awaits(id, reviewer)
    and is_as_it_was(review.directory, review.directory.account(id), reviewer)
}

fn is_on_offer(review: Review, assessment: Assessment) -> Bool {
  spec subject = review.directory.account(assessment.id)
  claim if are_findings_of(assessment.findings, review.directory, subject) {
    result == is_as_it_was(review.directory, subject, review.reviewer(assessment.id))
  }

  (account, holder) =
    (review.directory.account(assessment.id), review.directory.holder(assessment.id))
  then = review.directory.match_of(account) else return false
  exception = then.exception else return false
  review.directory.was_kept_alone(account)
    and lone_finding(assessment.findings) == exception.finding
    and account.holder != review.reviewer(assessment.id)
    and not account.is_admin
    and (then.holder == holder.name or alias(then.holder) == alias(holder.name))
    and is_same(exception.job, holder.job)
    and is_same(exception.role, account.role)
}

// This runs for the whole queue after each verdict, and most spellings haven't changed at all.
fn is_same(then: Str, now: Str) -> Bool { then == now or spelling_key(then) == spelling_key(now) }

// Returns the accounts in a queue to offer.
pub fn offer_to_keep_again(review: Review, queue: [Assessment]) -> List<AccountId> {
  claim if every it in queue {
    are_findings_of(it.findings, review.directory, review.directory.account(it.id))
  } {
    every id: AccountId {
      result.has(id) == any it in queue {
        it.id == id
          and is_as_it_was(review.directory, review.directory.account(id), review.reviewer(id))
      }
    }
  }

  queue.filter(it => is_on_offer(review, it)).map(it => it.id)
}

// Keeps each of these accounts, with its note, or else none of them. Like the ordinary batch, it
// assesses them afresh.
pub fn keep_again(
  edit review: Review,
  notes: Map<AccountId, Text>,
  reviewer: PersonId,
  date: Date,
) {
  claim succeeds == every id, _ in notes { may_keep_again(old review, id, reviewer) }
  claim if fails { identical(review, old review) }
  claim identical(review.directory, old review.directory)
  claim review.lead == old review.lead and review.signed == old review.signed
  claim if succeeds {
    every id, note in notes {
      review.entry(id).verdict
        == Verdict { choice: :keep, reviewer, date, note, is_batch: true, is_again: true }
    }
  }

  claim every at, entry in old review.entries {
    notes.has(AccountId(at)) or identical(review.entries[at], entry)
  }

  // The harm: the account of someone who's no longer on the staff is kept on last quarter's word.
  claim if succeeds {
    every id, _ in notes {
      review.directory.is_employed(review.directory.account(id).holder)
    }
  }

  assessments = assess(review.directory)
  for id, _ in notes {
    is_waiting = review.directory.has(id) and review.awaits(id, reviewer)
    if not (is_waiting and is_on_offer(review, assessments[Int(id)])) {
      fail Refusal.cant_keep_in_batch
    }
  }

  for id, note in notes {
    invariant every other, _ in notes {
      if _rest.has(other) { review.awaits(other, reviewer) }
    }

    review.decide(id, Verdict {
      choice: :keep,
      reviewer,
      date,
      note,
      is_batch: true,
      is_again: true,
    })
  }
}
