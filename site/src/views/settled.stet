// What a card shows in place of its buttons, when the account isn't the reviewer's to answer.
import locale
import ../reports/ledger { notes_on }
import ../rules/directory { AccountId }
import ../rules/review { Review }
import ../rules/verdicts { verdict_kind }
import ../session
import ./verdict_badge { VerdictBadge }

pub view Settled(review: Review, id: AccountId) {
  entry = review.entry(id)

  <div class="stack settled">
    <div class="row">
      <VerdictBadge kind={verdict_kind(entry)}/>
      if entry.verdict is some(verdict) {
        <p>
          "Decided by {review.directory.name(verdict.reviewer)} on {locale.date(verdict.date)}."
        </p>
      } else {
        <p>"It's with {review.directory.name(review.reviewer(id))}."</p>
      }
      if review.signed is none and review.last_actor(id) == session.reviewer {
        <button class="end" on.click={_ = session.withdraw([id])}>
          if entry.verdict is none { "Take it back" } else { "Withdraw the verdict" }
        </button>
      }
    </div>
    for at, note in notes_on(review, id) key at { <p class="muted">{note}</p> }
  </div>
}
