// The review that's under way, which is saved in the browser, and what the reviewer does to it.
import json { Json }
import locale
import page
import storage
import time { Date }
import widgets/dialog
import widgets/toasts
import ./rules/batch { Batch }
import ./rules/directory { AccountId, Directory, PersonId }
import ./rules/entry { Choice, Pass, Verdict }
import ./rules/findings { Finding }
import ./rules/queue { assess, queue_for }
import ./rules/review { Refusal, Review }
import ./unsent_notes

data Saved { review: Review? = none, reviewer: PersonId? = none, opening: Text = "" }
Saved is Json

live store = storage.slot("review", Saved {})

pub live is_unreadable = @store.is_unreadable
pub live current = @store.value.review
live opening = @store.value.opening
pub live reviewers = @current?.reviewers() else []

pub live reviewer = @reviewers.first_where(person => person == @store.value.reviewer)

// This has a value of its own so that a verdict doesn't have every account assessed again.
pub live facts = @current?.directory
pub live assessments = @facts.map(assess) else []

// What makes this the same review, whatever is answered in it. `opening` is new each time that a
// review is started or opened, even one with the same accounts. That isn't enough alone, since it's
// empty in all that an older version saves, and one of those may still be open in another tab.
pub data ReviewIdentity { opening: Text, facts: Directory? }

// Another tab can replace the review at any time, and an id then means some other account. Each
// guard against that compares this one value:
// - `change_shown` refuses any change that's meant for another review. That covers a tab which
//   hasn't heard yet, so make every change through it.
// - `Frame` starts every view afresh, so a question that's kept in a view's var needs no more.
// - State outside the views needs a task that restarts on this, as answering.stet has.
// - A yes-or-no question outlives its view, so ask it by `confirm` or `erasing.may_erase`. A claim
//   in app.stet sees to that.
// A question that also rests on the reviewer, or on the verdicts so far, has to watch those itself.
pub live identity = ReviewIdentity { opening: @opening, facts: @facts }

pub live waiting = if @current is some(review) and @reviewer is some(reviewer) {
  queue_for(review, @assessments, reviewer)
} else {
  []
}

pub fn findings_of(id: AccountId) -> List<Finding> { @assessments[Int(id)].findings }

pub fn today() -> Date { locale.local_date(Clock.now()) else time.date(Clock.now()) }

// This tab may not have heard yet what another has saved.
pub fn catch_up() { @store.read_again() }

// Another tab may have opened one while a file was being read.
pub fn open(review: Review, reviewer: PersonId?) {
  catch_up()
  if @current is none {
    replace_with(Saved { review, reviewer, opening: page.uuid() })
  } else {
    toasts.show("Another review is open. Close that one first.", kind: :warning)
  }
}

pub fn close() { replace_with(Saved {}) }

fn replace_with(saved: Saved) {
  unsent_notes.clear()
  @store.set(saved)
}

// Asks about the review that's open. A yes doesn't count for one that has taken its place.
pub fn confirm(question: Str, detail: Str, accept: Str) -> Bool {
  asked = copy @identity
  if not await dialog.confirm(question, detail: detail, accept: accept) { return false }
  if @identity == asked { return true }
  toasts.show(Refusal.replaced.message, kind: :warning)
  false
}

// Changes what's saved, unless that's no longer the review that this tab shows. If the change is
// refused, this says why and returns false.
fn change_shown(change: pure fn(edit Saved) fails Refusal) -> Bool {
  shown = copy @identity
  @store.change(saved => {
    newest = ReviewIdentity { opening: saved.opening, facts: saved.review?.directory }
    if newest != shown { fail Refusal.replaced }
    change(edit saved)
  }) catch refusal {
    toasts.show(refusal.message, kind: :warning)
    return false
  }

  true
}

pub fn switch_to(person: PersonId) { _ = change_shown(saved => saved.reviewer = person) }

// Changes the newest saved review, as the present reviewer.
fn attempt(change: pure fn(edit Review, PersonId, Date) fails Refusal) -> Bool {
  (actor, date) = (@reviewer else return false, today())
  change_shown(saved => if edit saved.review is some(review) { change(edit review, actor, date) })
}

pub fn decide(id: AccountId, choice: Choice, note: Str) -> Bool {
  attempt((review, actor, date) => review.decide(id, Verdict {
    choice,
    reviewer: actor,
    date,
    note,
  }))
}

pub fn pass_on(id: AccountId, recipient: PersonId, note: Str) -> Bool {
  attempt((review, sender, date) => review.pass_on(id, Pass { sender, recipient, date, note }))
}

pub fn decide_batch(batch: Batch, notes: Map<AccountId, Text>) -> Bool {
  attempt((review, actor, date) => batch.decide(edit review, notes, actor, date))
}

// The note that went with each answer goes back in its field.
pub fn withdraw(accounts: [AccountId]) -> Bool {
  (before, author) = (@current else return false, @reviewer else return false)
  texts = Map.of(accounts, id => (id, before.entry(id).last_note()))
  is_done = attempt((review, actor, _) => for id in accounts { review.withdraw(id, actor) })
  if is_done { unsent_notes.set(author, texts) }
  is_done
}

// `seen` is the review as it was described to the signer, which another tab may have changed since.
pub fn sign_off(seen: Review) {
  _ = attempt((review, actor, date) => {
    if review != seen { fail Refusal.out_of_date }
    review.sign_off(actor, date)
  })
}
