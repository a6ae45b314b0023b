// The batch "Keep N ordinary": its button and its question.
import icons { Icon }
import ../answering
import ../rules/directory { AccountId }
import ../rules/keep_ordinary { offer_to_keep_ordinary }
import ../rules/review { Review }
import ../session

action ask(listed: List<AccountId>) {
  skip if running

  question = "Keep {listed.size.with_noun("ordinary account", "ordinary accounts")}?"
  detail = "This leaves out administrators' accounts and your own. The record will say that they were kept in a batch."
  if await session.confirm(question, detail, "Keep them") { answering.keep_ordinary(listed) }
}

pub view KeepOrdinary(review: Review) {
  live offered = offer_to_keep_ordinary(review, session.waiting)

  if not @offered.is_empty() {
    <button class="batch" on.click={ask(@offered)}>
      <Icon name={icons.check_check}/>"Keep {@offered.size} ordinary"
    </button>
  }
}
