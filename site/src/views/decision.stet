// The reviewer's answer for one account.
import icons { Icon }
import ../rules/directory { AccountId }
import ../rules/review { Review }
import ../session

pub view Decision(review: Review, id: AccountId) {
  var note = ""
  live is_own = review.directory.account(id).holder == session.reviewer

  <div class="decision">
    <input aria-label="Note" placeholder="Add a note for the record" value={edit @note}/>
    <button class="keep" disabled={@is_own} on.click={session.decide(id, :keep, @note)}>
      <Icon name={icons.check}/>"Keep"
    </button>
    <button class="remove" disabled={@is_own} on.click={session.decide(id, :remove(none), @note)}>
      <Icon name={icons.x}/>"Remove"
    </button>
  </div>
}
