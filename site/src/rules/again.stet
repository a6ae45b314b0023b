// Keeping again, in one batch, the exceptions that the earlier review looked at and kept.
import time { Date }
import ../reading/roster { alias }
import ../reading/spelling { spelling_key }
import ./directory { AccountId, PersonId }
import ./entry { Verdict }
import ./findings { lone_finding }
import ./queue { Assessment, assess }
import ./review { Refusal, Review }

fn is_repeat(review: Review, assessment: Assessment) -> Bool {
  (account, holder) =
    (review.directory.account(assessment.id), review.directory.holder(assessment.id))
  then = review.directory.match_of(account) else return false
  exception = then.exception else return false
  review.directory.was_kept_alone(account)
    and lone_finding(assessment.findings) == exception.finding
    and account.holder != review.reviewer(assessment.id)
    and not account.is_admin
    and (then.holder == holder.name or alias(then.holder) == alias(holder.name))
    and is_same(exception.job, holder.job)
    and is_same(exception.role, account.role)
}

// This runs for the whole queue after each verdict, and most spellings haven't changed at all.
fn is_same(then: Str, now: Str) -> Bool { then == now or spelling_key(then) == spelling_key(now) }

// Returns the accounts in a queue to offer.
pub fn repeat_accounts(review: Review, queue: [Assessment]) -> List<AccountId> {
  queue.filter(it => is_repeat(review, it)).map(it => it.id)
}

// Keeps each of these accounts, with its note, or else none of them. Like the ordinary batch, it
// assesses them afresh.
pub fn keep_again(
  edit review: Review,
  notes: Map<AccountId, Text>,
  reviewer: PersonId,
  date: Date,
) {
  assessments = assess(review.directory)
  for id, _ in notes {
    is_waiting = review.directory.has(id) and review.awaits(id, reviewer)
    if not (is_waiting and is_repeat(review, assessments[Int(id)])) { fail Refusal.not_routine }
  }

  for id, note in notes {
    review.decide(id, Verdict {
      choice: :keep,
      reviewer,
      date,
      note,
      is_batch: true,
      is_again: true,
    })
  }
}
