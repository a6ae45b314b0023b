// Asking before lists or verdicts are erased.
import widgets/dialog
import widgets/toasts
import ./draft
import ./session

// A yes covers only what there was when the question was asked.
pub fn may_erase(question: Str, accept: Str, detail: Str = "") -> Bool {
  seen = copy (draft.pasted, draft.earlier, session.opening, session.current)
  is_sure = await dialog.confirm(question, detail: detail, accept: accept, is_destructive: true)
  session.catch_up()
  if is_sure and (draft.pasted, draft.earlier, session.opening, session.current) != seen {
    toasts.show("Another tab has just changed this, so nothing was erased.", kind: :warning)
    return false
  }

  is_sure
}
