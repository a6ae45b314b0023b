// Saving a review as a file, to keep or to send to another reviewer, and opening or closing one.
import json
import router
import widgets/toasts
import ./downloads { download }
import ./draft
import ./erasing { may_erase }
import ./rules/review { Review }
import ./session

pub fn save(review: Review) { download(review, "review.json", json.encode(review)) }

pub action open(file: File) {
  skip if running

  text = await Files.read_text(file) else ""
  if json.try_decode<Review>(text) is some(review) {
    // Anyone may have been sent the file, so the page asks who has opened it.
    session.open(review, none)
  } else {
    toasts.show("That isn't a saved review, or it breaks the rules of one.", kind: :error)
  }
}

pub action close(review: Review) {
  skip if running

  is_sure = await may_erase(
    "Close this review?",
    "Close it",
    detail: "Its verdicts are erased from this browser. To keep them, save it as a file first.",
  )
  if not is_sure { return }

  // The lists of an unsigned review stay, since it may have been closed to mend them.
  if review.signed is not none and draft.is_source_of(review) { draft.clear() }
  session.close()
  router.push("/")
}
