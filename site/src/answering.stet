// The answer that a reviewer is in the middle of giving.
import ./rules/directory { AccountId, PersonId }
import ./rules/entry { Choice }
import ./session

// An answer that's waiting for a name.
pub type Asking = successor(AccountId) | recipient(AccountId)

pub var asking: Asking? = none

// A half-written note stays with its account while the reviewer looks at another.
var notes = Map<AccountId, Text>()

task drop_stale_question {
  restart on session.current, session.reviewer

  @asking = none
}

task start_afresh {
  restart on session.facts, session.reviewer

  @notes.clear()
}

pub fn note_for(id: AccountId) -> Text { @notes.get(id) else "" }
pub fn set_note(id: AccountId, note: Str) { @notes[id] = note }

pub fn remove(id: AccountId) {
  if session.current?.needs_successor(id) == true {
    @asking = :successor(id)
  } else {
    decide(id, :remove(none))
  }
}

pub fn ask_for_recipient(id: AccountId) { @asking = :recipient(id) }
pub fn stop_asking() { @asking = none }

pub fn decide(id: AccountId, choice: Choice) {
  if session.decide(id, choice, note_for(id).trim()) { finish(id) }
}

pub fn pass_on(id: AccountId, recipient: PersonId) {
  if session.pass_on(id, recipient, note_for(id).trim()) { finish(id) }
}

fn finish(id: AccountId) { @notes.swap_remove(id) }
