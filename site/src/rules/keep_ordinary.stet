// The batch "Keep N ordinary", which keeps many accounts without a look at each.
import time { Date }
import ./directory { AccountId, PersonId }
import ./entry { Entry, Verdict }
import ./findings { Finding }
import ./oddness { a_finding_says_so, is_misplaced, is_shared_with_teammate, is_true_of }
import ./queue { Assessment, assess }
import ./review { Refusal, Review }

// An administrator's account always gets a look of its own.
fn is_on_offer(review: Review, assessment: Assessment) -> Bool {
  account = review.directory.account(assessment.id)
  is_own = account.holder == review.reviewer(assessment.id)
  assessment.findings.is_empty() and not account.is_admin and not is_own
}

// Returns the accounts in a queue to offer as a batch.
pub fn offer_to_keep_ordinary(review: Review, queue: [Assessment]) -> List<AccountId> {
  claim every id: AccountId {
    result.has(id) == any it in queue {
      it.id == id
        and it.tier() == :ordinary
        and not review.directory.account(id).is_admin
        and review.directory.account(id).holder != review.reviewer(id)
    }
  }

  queue.filter(it => is_on_offer(review, it)).map(it => it.id)
}

pub spec fn may_keep_ordinary(review: Review, id: AccountId, reviewer: PersonId) -> Bool {
  review.directory.has(id)
    and review.awaits(id, reviewer)
    and review.directory.account(id).holder != reviewer
    and not review.directory.account(id).is_admin
    and every finding: Finding {
      not is_true_of(finding, review.directory, review.directory.account(id))
    }
}

// Keeps each of these accounts, with its note, or else none of them. It assesses them afresh, since
// another tab may have changed the review since they were offered.
pub fn keep_ordinary(
  edit review: Review,
  notes: Map<AccountId, Text>,
  reviewer: PersonId,
  date: Date,
) {
  claim succeeds == every id, _ in notes { may_keep_ordinary(old review, id, reviewer) }
  claim if fails { identical(review, old review) }
  claim identical(review.directory, old review.directory)
  claim review.lead == old review.lead and review.signed == old review.signed
  claim every at, entry in old review.entries { review.entries[at].passes == entry.passes }
  claim if succeeds {
    every id, note in notes {
      review.entry(id).verdict == Verdict { choice: :keep, reviewer, date, note, is_batch: true }
    }
  }

  claim every at, entry in old review.entries {
    notes.has(AccountId(at)) or identical(review.entries[at], entry)
  }

  // The harm: a leaver, a stranger or the one person in a job who has a tool keeps it unseen.
  claim if succeeds {
    every id, _ in notes {
      is_shared_with_teammate(review.directory, review.directory.account(id))
    }
  }

  // The harm: what the queue has to lead with, such as access from an old job, is kept unseen.
  claim if succeeds {
    every id, _ in notes {
      not is_misplaced(review.directory, review.directory.account(id))
    }
  }

  assessments = assess(review.directory)
  for id, _ in notes {
    is_waiting = review.directory.has(id) and review.awaits(id, reviewer)
    if not (is_waiting and is_on_offer(review, assessments[Int(id)])) {
      fail Refusal.cant_keep_in_batch
    }
  }

  prove every id, _ in notes { may_keep_ordinary(review, id, reviewer) }
  prove every id, _ in notes { not review.directory.was_to_go(review.directory.account(id)) } by {
    a_finding_says_so(review.directory, review.directory.account(id))
  }

  for id, note in notes {
    invariant every other, _ in notes {
      if _rest.has(other) { review.awaits(other, reviewer) }
    }

    invariant every other, text in notes {
      _rest.has(other)
        or review.entry(other).verdict
          == Verdict { choice: :keep, reviewer, date, note: text, is_batch: true }
    }

    review.decide(id, Verdict { choice: :keep, reviewer, date, note, is_batch: true })
  }
}
