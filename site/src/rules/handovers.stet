// What a review asks of other people.
import ./directory { AccountId, PersonId }
import ./review { Review }

// What one person is asked to do: judge some accounts, and take over from some administrators.
pub data Handover {
  key recipient: PersonId,
  to_review: List<AccountId> = [],
  to_take_over: List<AccountId> = [],
}

spec fn is_passed_to(review: Review, id: AccountId, person: PersonId) -> Bool {
  review.directory.has(id)
    and review.entry(id).verdict is none
    and not review.entry(id).passes.is_empty()
    and review.reviewer(id) == person
}

spec fn is_left_to(review: Review, id: AccountId, person: PersonId) -> Bool {
  review.directory.has(id) and review.entry(id).verdict?.choice == :remove(person)
}

spec fn is_ascending(ids: [AccountId]) -> Bool {
  every at in 1..ids.size { ids[at - 1] < ids[at] }
}

pub fn handovers(review: Review) -> List<Handover> {
  // Each waiting pass and each successor has a request.
  claim every id: AccountId {
    every person: PersonId {
      if is_passed_to(review, id, person) or is_left_to(review, id, person) {
        any it in result { it.recipient == person }
      }
    }
  }

  // A request has just what's asked of its recipient, once each, and is never empty.
  claim every it in result {
    every id: AccountId {
      it.to_review.has(id) == is_passed_to(review, id, it.recipient)
        and it.to_take_over.has(id) == is_left_to(review, id, it.recipient)
    }
  }

  claim every it in result { is_ascending(it.to_review) and is_ascending(it.to_take_over) }
  claim every it in result { it.to_review.size + it.to_take_over.size > 0 }

  // Nobody gets two.
  claim every later in 0..result.size {
    every earlier in 0..later { result[earlier].recipient != result[later].recipient }
  }

  var by_recipient = Map<PersonId, Handover>()
  for done, id in review.directory.account_ids() {
    invariant every person, it in by_recipient {
      it.recipient == person and is_ascending(it.to_review) and is_ascending(it.to_take_over)
    }

    invariant every person, it in by_recipient {
      every other: AccountId {
        it.to_review.has(other) == (Int(other) < done and is_passed_to(review, other, person))
          and it.to_take_over.has(other)
            == (Int(other) < done and is_left_to(review, other, person))
      }
    }

    invariant every other: AccountId {
      every person: PersonId {
        if Int(other) < done
            and (is_passed_to(review, other, person) or is_left_to(review, other, person)) {
          by_recipient.has(person)
        }
      }
    }

    entry = review.entry(id)
    if entry.successor() is some(recipient) {
      by_recipient.get_or_insert(recipient, Handover { recipient }).to_take_over.push(id)
    } else if entry.verdict is none and entry.passes.last()?.recipient is some(recipient) {
      by_recipient.get_or_insert(recipient, Handover { recipient }).to_review.push(id)
    }
  }

  by_recipient.values()
}
