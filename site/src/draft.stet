// What's been entered for the next review. It's saved, so that a reload doesn't lose a paste.
import json { Json }
import storage
import time { Date }
import ./reading/dates { DateOrder }
import ./reading/lists { Lists, Reading, read_lists }
import ./reading/sheets { Sheet }
import ./reading/strangers { Stranger, mark_as }
import ./rules/directory { Person }
import ./rules/earlier { Earlier }
import ./rules/matching { with_earlier }
import ./rules/review { Review }
import ./sample/sample
import ./session
import ./wording

// The lead is kept by her `lead_key`, so that editing the staff list can't make her someone else.
// `exported` is a date that she has typed, and `pasted_on` the day that the lists were begun.
data Draft {
  lists: Lists = Lists {},
  exported: Date? = none,
  pasted_on: Date? = none,
  lead: Text = "",
}

Draft is Json

// The earlier review is saved apart from the lists, which change with every key.
data Added { earlier: Earlier? = none }
Added is Json

live store = storage.slot("draft", Draft {})
live added = storage.slot("earlier", Added {})
var current_day = session.today()
live saved_date: Date? = @store.value.exported else @store.value.pasted_on

pub live pasted = @store.value.lists
pub live exported = @saved_date else @current_day
pub live reading = read_lists(@pasted, @exported)
pub live earlier = @added.value.earlier
pub live is_blank = @pasted.is_blank() and @earlier is none

pub live lead = @reading.directory.staff()
  .first_where(id => lead_key(@reading.directory.person(id)) == @store.value.lead)

// What has to be done before the review can start.
pub live obstacle: Text? = if not @reading.problems.is_empty() {
  "Mend the {@reading.problems.size.with_noun("problem", "problems")} above first."
} else if @reading.directory.staff().is_empty() {
  "Paste a staff list to begin."
} else if @reading.directory.accounts.is_empty() {
  "Paste the accounts to review."
} else if @lead is none {
  "Say who you are, so that your own accounts go to someone else."
} else if @earlier is some(earlier) and not earlier.precedes(@exported) {
  "{wording.too_late(earlier)} Change their date, or take it off."
} else {
  none
}

// The page may be left open overnight.
task follow_today {
  run while @saved_date is none

  loop {
    @current_day = session.today()
    await sleep(1m)
  }
}

// Older versions saved lists with no date. A review that was made from them still has it.
task date_older_lists {
  run while @saved_date is none and not @pasted.is_blank()

  date = if session.current is some(review) and is_source_of(review) {
    review.directory.as_of
  } else {
    @current_day
  }

  @store.change(draft => draft.pasted_on = draft.pasted_on else date)
}

pub fn lead_key(person: Person) -> Text {
  if person.email == "" { person.name } else { person.email }
}

pub fn set_text(sheet: Sheet, text: Str) {
  date = @current_day
  @store.change(draft => {
    draft.lists.texts[sheet] = text
    draft.pasted_on = if draft.lists.is_blank() { none } else { draft.pasted_on else date }
  })
}

pub fn set_date_order(order: DateOrder?) { @store.change(draft => draft.lists.date_order = order) }
pub fn set_exported(date: Date) { @store.change(draft => draft.exported = date) }
pub fn set_lead(key: Str) { @store.change(draft => draft.lead = key) }
pub fn set_earlier(earlier: Earlier?) { @added.set(Added { earlier }) }
pub fn clear() { replace_with(Draft {}) }

fn replace_with(draft: Draft) {
  set_earlier(none)
  @store.set(draft)
}

// A review that was opened from a file may have nothing to do with these lists.
pub fn is_source_of(review: Review) -> Bool {
  (as_of, listed) = (review.directory.as_of, review.directory.without_earlier())
  again = read_lists(@pasted, as_of)
  if not again.problems.is_empty() or not again.directory.is_employed(review.lead) { return false }

  // The strangers whom the review lacks are those that its lead would have marked as herself.
  names = Set.of(review.directory.people.map(person => person.name))
  own = again.strangers.filter(stranger => not names.has(stranger.name))
  marked = if own.is_empty() {
    again
  } else {
    read_lists(@pasted, as_of, marks: mark_as(review.lead, own))
  }

  marked.directory == listed or marked.directory.without_stranger_emails() == listed
}

// Puts a closed review's earlier one back beside the lists that it was made from.
pub fn take_back_earlier(review: Review) {
  if @earlier is none and review.directory.earlier is not none and is_source_of(review) {
    set_earlier(review.directory.earlier)
  }
}

pub fn fill_with_sample() {
  replace_with(Draft { lists: sample.all_lists(), exported: sample.exported, lead: sample.lead })
}

// `own` has the strangers whom the lead has marked as herself.
pub fn reading_with(own: [Stranger]) -> Reading {
  if @lead is some(lead) and not own.is_empty() {
    read_lists(@pasted, @exported, marks: mark_as(lead, own))
  } else {
    @reading
  }
}

pub fn start_review(own: [Stranger]) {
  if @obstacle is none and @lead is some(lead) {
    marked = reading_with(own)
    if not marked.problems.is_empty() { panic("marking a stranger never makes a row unreadable") }
    directory =
      @earlier.map(earlier => with_earlier(marked.directory, earlier)) else marked.directory

    // The review has the earlier one until it's closed, since the browser may lack room for two.
    if session.current is none { set_earlier(none) }
    session.open(Review(directory, lead) catch _ { panic("the lead is one of the staff") }, lead)
  }
}
