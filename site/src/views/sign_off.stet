// The statement that the lead signs, and her signature once she has.
import icons { Icon }
import locale
import ../reports/record { statement }
import ../rules/review { Review }
import ../session

pub view SignOff(review: Review) {
  action ask_to_sign() {
    skip if running

    seen = copy review
    detail = "{statement(seen)} Nothing can be changed afterward."
    if await session.confirm("Sign off this review?", detail, "Sign it") { session.sign_off(seen) }
  }

  lead = review.directory.name(review.lead)

  <div class="sign-off" class.signed={review.signed is not none}>
    <p class="statement">{statement(review)}</p>
    <div class="signature">
      if review.signed is some(date) {
        <span class="autograph" aria-hidden="true">
          {review.directory.person(review.lead).name}
        </span>
        <small>"Signed off by {lead} on {locale.date(date)}"</small>
      } else {
        <button class="primary" disabled={session.reviewer != review.lead} on.click={ask_to_sign()}>
          <Icon name={icons.signature}/>"Sign off"
        </button>
        <small>"For {lead} to sign"</small>
      }
    </div>
  </div>
}
