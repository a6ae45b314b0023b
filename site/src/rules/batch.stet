// The three ways to answer many accounts at once. Each goes by one name, from its view to its file
// of rules, where an `offer_to_` function says which accounts it can take.
import time { Date }
import ./directory { AccountId, PersonId }
import ./keep_again { keep_again }
import ./keep_ordinary { keep_ordinary }
import ./remove_all { remove_all }
import ./review { Review }

pub type Batch = keep_ordinary | keep_again | remove_all(card: AccountId)

// Gives the batch's verdict on each account in `notes`, with its note, or else on none of them.
pub fn Batch.decide(
  self,
  edit review: Review,
  notes: Map<AccountId, Text>,
  reviewer: PersonId,
  date: Date,
) {
  match self {
    :keep_ordinary => keep_ordinary(edit review, notes, reviewer, date)
    :keep_again => keep_again(edit review, notes, reviewer, date)
    :remove_all(card) => remove_all(edit review, card, notes, reviewer, date)
  }
}
