// What's been entered for the next review. It's saved, so that a reload doesn't lose a paste.
import json { Json }
import storage
import time { Date }
import ./reading/dates { DateOrder }
import ./reading/lists { Lists, Reading, read_lists }
import ./reading/sheets { Sheet }
import ./reading/strangers { Stranger, mark_as }
import ./rules/directory { Directory, Person }
import ./rules/earlier { Earlier }
import ./rules/matching { with_earlier }
import ./rules/older_saves
import ./rules/review { Review }
import ./sample/sample
import ./session
import ./wording

// The lead is kept by her `lead_key`, so that editing the staff list can't make her someone else.
data Draft {
  lists: Lists = Lists {},
  typed_date: Date? = none,
  paste_date: Date? = none,
  lead: Text = "",
}

Draft is Json {
  typed_date as "exported"
  paste_date as "pasted_on"
}

// The earlier review is saved apart from the lists, which change with every key.
data Added { earlier: Earlier? = none }
Added is Json

live store = storage.slot("draft", Draft {})
live added = storage.slot("earlier", Added {})

// "Lists exported on" is the date that she has typed, or else the day that the lists were begun.
// Until there's either, it follows the calendar, since the page may be left open overnight.
pub live export_date = @store.value.typed_date else @store.value.paste_date else @today
live is_undated = @store.value.typed_date is none and @store.value.paste_date is none
var today = session.today()

task follow_calendar {
  run while @is_undated

  loop {
    @today = session.today()
    await sleep(1m)
  }
}

pub live pasted = @store.value.lists
pub live reading = read_lists(@pasted, @export_date)
pub live earlier = @added.value.earlier
pub live is_blank = @pasted.is_blank() and @earlier is none

pub live lead = @reading.directory.staff()
  .first_where(id => lead_key(@reading.directory.person(id)) == @store.value.lead)

// What has to be done before the review can start.
pub live obstacle: Text? = if not @reading.problems.is_empty() {
  "Mend the {@reading.problems.size.with_noun("problem", "problems")} above first."
} else if @reading.directory.staff().is_empty() {
  "Paste a staff list to begin."
} else if @reading.directory.accounts.is_empty() {
  "Paste the accounts to review."
} else if @lead is none {
  "Say who you are, so that your own accounts go to someone else."
} else if @earlier is some(earlier) and not earlier.precedes(@export_date) {
  "{wording.too_late(earlier)} Change their date, or take it off."
} else {
  none
}

pub fn lead_key(person: Person) -> Text {
  if person.email == "" { person.name } else { person.email }
}

pub fn set_text(sheet: Sheet, text: Str) {
  date = @today
  @store.change(draft => {
    draft.lists.texts[sheet] = text
    draft.paste_date = if draft.lists.is_blank() { none } else { draft.paste_date else date }
  })
}

pub fn set_date_order(order: DateOrder?) { @store.change(draft => draft.lists.date_order = order) }
pub fn set_export_date(date: Date) { @store.change(draft => draft.typed_date = date) }
pub fn set_lead(key: Str) { @store.change(draft => draft.lead = key) }
pub fn set_earlier(earlier: Earlier?) { @added.set(Added { earlier }) }
pub fn clear() { replace_with(Draft {}) }

fn replace_with(draft: Draft) {
  set_earlier(none)
  @store.set(draft)
}

// A review that was opened from a file may have nothing to do with these lists.
pub fn is_source_of(review: Review) -> Bool {
  now = read_as_for(review) else return false
  saved = review.directory.without_earlier()
  saved == now or older_saves.is_older_form_of(saved, now)
}

// Reads the lists as this review's lead would have, or returns none if she couldn't start from
// them.
fn read_as_for(review: Review) -> Directory? {
  as_of = review.directory.as_of
  again = read_lists(@pasted, as_of)
  if not again.problems.is_empty() or not again.directory.is_employed(review.lead) { return none }

  // The strangers whom the review lacks are those that its lead would have marked as herself.
  names = Set.of(review.directory.people.map(person => person.name))
  own = again.strangers.filter(stranger => not names.has(stranger.name))
  if own.is_empty() { return again.directory }
  read_lists(@pasted, as_of, marks: mark_as(review.lead, own)).directory
}

// Puts a closed review's earlier one back beside the lists that it was made from.
pub fn take_back_earlier(review: Review) {
  if @earlier is none and review.directory.earlier is not none and is_source_of(review) {
    set_earlier(review.directory.earlier)
  }
}

pub fn fill_with_sample() {
  replace_with(Draft {
    lists: sample.all_lists(),
    typed_date: sample.export_date,
    lead: sample.lead,
  })
}

// `own` has the strangers whom the lead has marked as herself.
pub fn reading_with(own: [Stranger]) -> Reading {
  if @lead is some(lead) and not own.is_empty() {
    read_lists(@pasted, @export_date, marks: mark_as(lead, own))
  } else {
    @reading
  }
}

pub fn start_review(own: [Stranger]) {
  if @obstacle is none and @lead is some(lead) {
    marked = reading_with(own)
    if not marked.problems.is_empty() { panic("marking a stranger never makes a row unreadable") }
    directory =
      @earlier.map(earlier => with_earlier(marked.directory, earlier)) else marked.directory

    // The review has the earlier one until it's closed, since the browser may lack room for two.
    if session.current is none { set_earlier(none) }
    session.open(Review(directory, lead) catch _ { panic("the lead is one of the staff") }, lead)
  }
}

// Today's version dates the lists as they're begun, so only those that an older one saved can have
// text and no date. A review that was made from them still has it.
task date_older_lists {
  run while @is_undated and not @pasted.is_blank()

  date = if session.current is some(review) and is_source_of(review) {
    review.directory.as_of
  } else {
    @today
  }

  @store.change(draft => draft.paste_date = draft.paste_date else date)
}
