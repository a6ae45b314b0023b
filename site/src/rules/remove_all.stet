// Removing all of one person's accounts at once. Throughout, `card` is the account on whose card
// the reviewer asked for that.
import time { Date }
import ../reading/spelling { spelling_key }
import ./directory { Account, AccountId, Directory, PersonId }
import ./entry { Verdict }
import ./review { Refusal, Review }

// Returns "" if no email address is known for a stranger's account.
fn address_of(account: Account) -> Text {
  texts = [account.stranger_email else "", account.qualifier else "", account.login]
  spelling_key(texts.first_where(text => text.has('@')) else "")
}

// Returns the accounts of the person who holds the card's. Strangers who go by one name, such as
// "Guest", are one holder in the directory, so only their addresses can tell them apart.
fn accounts_of_holder(directory: Directory, card: AccountId) -> List<AccountId> {
  holder = directory.account(card).holder
  held = directory.account_ids().filter(id => directory.account(id).holder == holder)
  if directory.person(holder).standing != :unlisted { return held }

  addresses = held.map(id => address_of(directory.account(id))).filter(address => address != "")
  if addresses.all(address => address == addresses[0]) { return held }
  held.filter(id => address_of(directory.account(id)) == address_of(directory.account(card)))
}

// Returns that person's accounts that await this reviewer, with the card's first.
pub fn accounts_to_offer(review: Review, card: AccountId, reviewer: PersonId) -> List<AccountId> {
  accounts_of_holder(review.directory, card)
    .filter(id => review.awaits(id, reviewer))
    .sorted_by(id => id != card)
}

// Returns those of the accounts that can't go with the rest, each with the reason. It tries them
// in turn on a copy, since removing one administrator's account can make another the last.
pub fn held_back(
  review: Review,
  accounts: [AccountId],
  reviewer: PersonId,
) -> Map<AccountId, Refusal> {
  removal = Verdict { choice: :remove(none), reviewer, date: review.directory.as_of }
  var trial = copy review, refusals = Map<AccountId, Refusal>()
  for id in accounts {
    trial.decide(id, removal) catch refusal { refusals[id] = refusal }
  }

  refusals
}

// Removes each of these accounts, with its note, or else none of them.
pub fn remove_batch(
  edit review: Review,
  card: AccountId,
  notes: Map<AccountId, Text>,
  reviewer: PersonId,
  date: Date,
) {
  // Another tab may have opened another review since these were listed.
  if not review.directory.has(card) { fail Refusal.not_on_offer }
  offered = Set.of(accounts_to_offer(review, card, reviewer))
  var changed = review
  for id, note in notes {
    if not offered.has(id) { fail Refusal.not_on_offer }
    changed.decide(id, Verdict { choice: :remove(none), reviewer, date, note, is_batch: true })
  }

  review = changed
}
