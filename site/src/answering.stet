// The reviewer's place in the queue, the answer that she's giving, and those that she can undo.
import widgets/toasts
import ./rules/batch { Batch }
import ./rules/directory { AccountId, PersonId }
import ./rules/entry { Choice, Entry, Verdict }
import ./rules/keep_again { offer_to_keep_again }
import ./rules/keep_ordinary { offer_to_keep_ordinary }
import ./rules/remove_all { held_back }
import ./rules/review { Review }
import ./session
import ./unsent_notes
import ./wording

// An answer that's waiting for a name.
pub type Asking = successor(AccountId) | recipient(AccountId)

pub var asking: Asking? = none

var picked: AccountId? = none

pub live shown = first_from_picked() else session.waiting.first()?.id

// Once the picked account has been dealt with, the queue goes on from where that was.
fn first_from_picked() -> AccountId? {
  start = try session.assessments.get(Int(try @picked))
  session.waiting.first_where(it => it.rank() >= start.rank())?.id
}

// An answer, with the entries as it left them. Undo withdraws it through the rules, and doesn't
// restore an old copy of the review, which could erase another reviewer's verdict.
pub data Step { summary: Text, entries: Map<AccountId, Entry> }

fn Step.untouched_accounts(self) -> List<AccountId> {
  review = session.current else return []
  if review.signed is not none { return [] }
  @entries.filter((id, entry) => review.entries.get(Int(id)) == entry).keys()
}

var history = List<Step>()
pub live last_step = @history.last_where(step => not step.untouched_accounts().is_empty())

// Any other answer may settle the account, or change who can be named.
task stop_asking_on_any_change {
  restart on session.identity, session.reviewer, session.current

  @asking = none
}

// Undo and the place in the queue are one reviewer's, in one review.
task start_afresh {
  restart on session.identity, session.reviewer

  @history.clear()
  @picked = none
}

pub fn pick(id: AccountId) { @picked = id }

pub fn move_by(places: Int) {
  at = session.waiting.find_where(it => it.id == @shown) else return
  @picked = session.waiting[(at + places).floor_mod(session.waiting.size)].id
}

pub fn note_for(id: AccountId) -> Text { unsent_notes.get(session.reviewer else return "", id) }

pub fn set_note(id: AccountId, note: Str) { set_notes([id], note) }

fn set_notes(accounts: [AccountId], note: Str) {
  unsent_notes.set(session.reviewer else return, Map.of(accounts, id => (id, "{note}")))
}

pub fn remove(id: AccountId) {
  if session.current?.needs_successor(id) == true {
    @asking = :successor(id)
  } else {
    decide(id, :remove(none))
  }
}

pub fn ask_for_recipient(id: AccountId) { @asking = :recipient(id) }
pub fn stop_asking() { @asking = none }

pub fn decide(id: AccountId, choice: Choice) {
  if not session.decide(id, choice, note_for(id).trim()) { return }
  finish(
    [id],
    if choice == :keep { "Kept {title(id)}." } else { "Listed {title(id)} for removal." },
  )
}

pub fn pass_on(id: AccountId, recipient: PersonId) {
  if session.pass_on(id, recipient, note_for(id).trim()) { finish([id], "Passed on {title(id)}.") }
}

pub fn keep_ordinary(listed: [AccountId]) {
  offer = offer_to_keep_ordinary(session.current else return, session.waiting)
  keep_if_on_offer(:keep_ordinary, listed, offer)
}

pub fn keep_again(listed: [AccountId]) {
  offer = offer_to_keep_again(session.current else return, session.waiting)
  keep_if_on_offer(:keep_again, listed, offer)
}

// Another tab may have answered some since they were listed in the question.
fn keep_if_on_offer(batch: Batch, listed: [AccountId], offer: [AccountId]) {
  on_offer = Set.of(offer)
  accounts = listed.filter(id => on_offer.has(id))
  if session.decide_batch(batch, Map.of(accounts, id => (id, "{note_for(id).trim()}"))) {
    again = if batch == :keep_again { " again" } else { "" }
    finish(accounts, "Kept {wording.count_accounts(accounts.size)}{again}.")
  }
}

// Removes those of the listed accounts that can still go. Any that has no note takes the card's.
pub fn remove_all(card: AccountId, listed: [AccountId]) {
  reviewer = session.reviewer else return
  refusals = held_back(session.current else return, listed, reviewer)
  accounts = listed.filter(id => not refusals.has(id))
  if not refusals.is_empty() {
    toasts.show(
      "Another tab has just changed the review, so {refusals.size.with_noun("account was", "accounts were")} left alone.",
      kind: :warning,
    )
  }

  removal = Verdict { choice: :remove(none), reviewer, date: session.today() }
  notes = Map.of(accounts, id => (id, first_note([id, card], removal)))
  if not accounts.is_empty() and session.decide_batch(:remove_all(card), notes) {
    holder = open_review().directory.holder(card).name
    finish(accounts, "Listed {accounts.size} of {holder}'s accounts for removal.")
  }
}

// Returns the first of these accounts' unsent notes that would count as one on this verdict.
fn first_note(accounts: [AccountId], verdict: Verdict) -> Text {
  accounts.map(note_for).first_where(note => Verdict { ..verdict, note }.has_note())?.trim() else ""
}

fn title(id: AccountId) -> Text { wording.account_title(open_review().directory, id) }

fn open_review() -> Review {
  session.current else panic("answers are only given in a review")
}

fn finish(accounts: [AccountId], summary: Str) {
  review = open_review()
  @history.push(Step { summary, entries: Map.of(accounts, id => (id, review.entry(id))) })
  set_notes(accounts, "")
}

pub fn undo() {
  accounts = (@last_step else return).untouched_accounts()
  if session.withdraw(accounts) { @picked = accounts.first() }
}
