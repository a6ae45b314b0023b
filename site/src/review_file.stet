// Saving a review as a file, to keep or to send to another reviewer, and opening or closing one.
// A file can also be added to the lists, as the earlier review.
import json
import router
import widgets/toasts
import ./downloads { download }
import ./draft
import ./erasing { may_erase }
import ./rules/review { Review }
import ./rules/summary { summarize }
import ./session
import ./wording

pub fn save(review: Review) { download(review, "review.json", json.encode(review)) }

pub action open(file: File) {
  skip if running

  // Anyone may have been sent the file, so the page asks who has opened it.
  if await read_review(file) is some(review) { session.open(review, none) }
}

// A file that's refused leaves in place any that was added before.
pub action add_earlier(file: File) {
  queue if running

  review = await read_review(file) else return
  match summarize(review) {
    none => refuse("That review isn't signed off, so it can't be followed up.")
    some(earlier) if not earlier.precedes(draft.export_date) => refuse(wording.too_late(earlier))
    some(earlier) => draft.set_earlier(earlier)
  }
}

fn read_review(file: File) -> Review? {
  review = json.try_decode<Review>(await Files.read_text(file) else "")
  if review is none {
    refuse("That isn't a saved review, or it breaks the rules of one.")
  }

  review
}

fn refuse(reason: Str) { toasts.show(reason, kind: :error) }

pub action close(review: Review) {
  skip if running

  is_sure = await may_erase(
    "Close this review?",
    "Close it",
    detail: "Its verdicts are erased from this browser. To keep them, save it as a file first.",
  )
  if not is_sure { return }

  // The lists of an unsigned review stay, since it may have been closed to mend them.
  if review.signed is not none and draft.is_source_of(review) { draft.clear() }
  session.close()
  draft.take_back_earlier(review)
  router.push("/")
}
