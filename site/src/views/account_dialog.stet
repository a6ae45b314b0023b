// An account's card, opened from a table.
import icons { Icon }
import widgets/dialog { Dialog }
import ../rules/directory { AccountId }
import ../rules/review { Review }
import ../wording
import ./account_card { AccountCard }

pub view AccountDialog(review: Review, edit opened: AccountId?) {
  if @opened is some(id) {
    <Dialog
      class="account-dialog"
      aria-label={wording.account_title(review.directory, id)}
      on.close={@opened = none}
    >
      <button class="ghost icon close" aria-label="Close" on.click={@opened = none}>
        <Icon name={icons.x}/>
      </button>
      <AccountCard review={review} id={id}/>
    </Dialog>
  }
}
