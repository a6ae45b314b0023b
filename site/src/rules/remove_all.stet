// The batch "Remove all", for one person's accounts. Throughout, `card` is the account on whose
// card the reviewer asked for that.
import time { Date }
import ../reading/spelling { spelling_key }
import ./directory { Account, AccountId, Directory, PersonId }
import ./entry { Verdict }
import ./older_saves
import ./review { Refusal, Review }

// Returns "" if no email address is known for a stranger's account.
fn address_of(account: Account) -> Text {
  older_email = older_saves.stranger_email_of(account)
  texts = [account.stranger_email else "", older_email else "", account.login]
  spelling_key(texts.first_where(text => text.has('@')) else "")
}

// Strangers who go by one name, such as "Guest", are one holder in the directory, so only their
// addresses can tell them apart.
spec fn is_shared_name(directory: Directory, holder: PersonId) -> Bool {
  directory.person(holder).standing == :unlisted and any one in directory.accounts {
    any other in directory.accounts {
      one.holder == holder
        and other.holder == holder
        and address_of(one) != ""
        and address_of(other) != ""
        and address_of(one) != address_of(other)
    }
  }
}

spec fn are_one_persons(directory: Directory, card: AccountId, id: AccountId) -> Bool {
  directory.has(card)
    and directory.has(id)
    and directory.account(id).holder == directory.account(card).holder
    and if is_shared_name(directory, directory.account(card).holder) {
      address_of(directory.account(id)) == address_of(directory.account(card))
    }
}

// Returns the accounts of the person who holds the card's.
fn accounts_of_holder(directory: Directory, card: AccountId) -> List<AccountId> {
  require directory.has(card)
  claim every id: AccountId {
    result.count_of(id) == if are_one_persons(directory, card, id) { 1 } else { 0 }
  }

  holder = directory.account(card).holder
  held = directory.account_ids().filter(id => directory.account(id).holder == holder)
  prove every id: AccountId {
    held.count_of(id)
      == if directory.has(id) and directory.account(id).holder == holder { 1 } else { 0 }
  }

  if directory.person(holder).standing != :unlisted { return held }

  addresses = held.map(id => address_of(directory.account(id))).filter(address => address != "")
  if addresses.all(address => address == addresses[0]) { return held }
  prove every address in addresses {
    address != "" and any account in directory.accounts {
      account.holder == holder and address_of(account) == address
    }
  }

  own = address_of(directory.account(card))
  held.filter(id => address_of(directory.account(id)) == own)
}

// Returns that person's accounts that await this reviewer, with the card's first.
pub fn offer_to_remove_all(review: Review, card: AccountId, reviewer: PersonId) -> List<AccountId> {
  require review.directory.has(card)
  claim every id: AccountId {
    result.count_of(id)
      == if are_one_persons(review.directory, card, id) and review.awaits(id, reviewer) {
        1
      } else {
        0
      }
  }

  accounts_of_holder(review.directory, card)
    .filter(id => review.awaits(id, reviewer))
    .sorted_by(id => id != card)
}

// Returns those of the accounts that can't go with the rest, each with the reason. It tries them
// in turn on a copy, since removing one administrator's account can make another the last.
pub fn held_back(
  review: Review,
  accounts: [AccountId],
  reviewer: PersonId,
) -> Map<AccountId, Refusal> {
  removal = Verdict { choice: :remove(none), reviewer, date: review.directory.as_of }
  var trial = copy review, refusals = Map<AccountId, Refusal>()
  for id in accounts {
    trial.decide(id, removal) catch refusal { refusals[id] = refusal }
  }

  refusals
}

// Whether the account is on offer, and is neither the reviewer's, an administrator's nor a
// successor's.
spec fn is_plain(review: Review, card: AccountId, id: AccountId, reviewer: PersonId) -> Bool {
  are_one_persons(review.directory, card, id)
    and review.awaits(id, reviewer)
    and review.directory.account(id).holder != reviewer
    and not review.directory.account(id).is_admin
    and every entry in review.entries { entry.successor() != review.directory.account(id).holder }
}

// Removes each of these accounts, with its note, or else none of them.
pub fn remove_all(
  edit review: Review,
  card: AccountId,
  notes: Map<AccountId, Text>,
  reviewer: PersonId,
  date: Date,
) {
  claim if fails { identical(review, old review) }
  claim identical(review.directory, old review.directory)
  claim review.lead == old review.lead and review.signed == old review.signed
  claim every at, entry in old review.entries { review.entries[at].passes == entry.passes }
  claim if succeeds {
    every id, note in notes {
      are_one_persons(review.directory, card, id)
        and old review.awaits(id, reviewer)
        and review.entry(id).verdict
          == Verdict { choice: :remove(none), reviewer, date, note, is_batch: true }
    }
  }

  claim every at, entry in old review.entries {
    notes.has(AccountId(at)) or identical(review.entries[at], entry)
  }

  claim if review.directory.has(card)
      and every id, _ in notes { is_plain(old review, card, id, reviewer) } {
    succeeds
  }

  // The harm: a verdict that has been given is changed.
  claim every at, entry in old review.entries {
    if entry.verdict is not none { review.entries[at].verdict == entry.verdict }
  }

  // The harm: someone else loses an account, or a stranger at another address does.
  claim every at, account in review.directory.accounts {
    if review.entries[at] != (old review.entries)[at] {
      account.holder == review.directory.account(card).holder
        and (review.directory.person(account.holder).standing != :unlisted
          or address_of(account) == ""
          or address_of(review.directory.account(card)) == ""
          or address_of(account) == address_of(review.directory.account(card)))
    }
  }

  // Another tab may have opened another review since these were listed.
  if not review.directory.has(card) { fail Refusal.cant_remove_in_batch }
  offered = Set.of(offer_to_remove_all(review, card, reviewer))
  var changed = review
  for id, note in notes {
    invariant every other, _ in notes {
      if _rest.has(other) and offered.has(other) { changed.awaits(other, reviewer) }
    }

    invariant every at, entry in changed.entries {
      entry.successor() is none or entry.successor() == review.entries[at].successor()
    }

    if not offered.has(id) { fail Refusal.cant_remove_in_batch }
    changed.decide(id, Verdict { choice: :remove(none), reviewer, date, note, is_batch: true })
  }

  review = changed
}
