// What has happened to one account in a review.
import time { Date }
import unicode
import ./directory { PersonId }

pub type Choice = keep | remove(successor: PersonId?)

// `is_batch` lets the record tell an account that was looked at from one that was judged with many.
// `is_again` says that the batch was of those that the earlier review had kept.
pub data Verdict {
  choice: Choice,
  reviewer: PersonId,
  date: Date,
  note: Text = "",
  is_batch: Bool = false,
  is_again: Bool = false,
}

// Spaces, and characters that can't be seen, aren't a note.
pub fn Verdict.has_note(self) -> Bool {
  for char in @note.chars {
    if not (char.is_space() or unicode.is_default_ignorable(char)) { return true }
  }

  false
}

// A pass moves an account to another reviewer's queue. It isn't a verdict.
pub data Pass { sender: PersonId, recipient: PersonId, date: Date, note: Text = "" }

// There's room for just one verdict.
pub data Entry { passes: List<Pass> = [], verdict: Verdict? = none }

pub fn Entry.is_removed(self) -> Bool { @verdict?.choice is some(:remove(_)) }

pub fn Entry.successor(self) -> PersonId? {
  if @verdict?.choice is some(:remove(successor)) { successor } else { none }
}

pub fn Entry.last_note(self) -> Text { @verdict?.note else @passes.last()?.note else "" }
