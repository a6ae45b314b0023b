// Asking before lists or verdicts are erased.
import widgets/dialog
import widgets/toasts
import ./draft
import ./reading/lists { Lists }
import ./rules/earlier { Earlier }
import ./rules/review { Review }
import ./session

// A yes covers only what there was when the question was asked, so here the same review isn't
// enough, if it has gained a verdict. Erasing doesn't go through `session.change_shown`, so this
// reads what's saved for itself.
pub fn may_erase(question: Str, accept: Str, detail: Str = "") -> Bool {
  seen = at_stake()
  is_sure = await dialog.confirm(question, detail: detail, accept: accept, is_destructive: true)
  session.catch_up()
  if is_sure and at_stake() != seen {
    toasts.show("Another tab has just changed this, so nothing was erased.", kind: :warning)
    return false
  }

  is_sure
}

fn at_stake() -> (Lists, Earlier?, session.ReviewIdentity, Review?) {
  (draft.pasted, draft.earlier, session.identity, session.current)
}
