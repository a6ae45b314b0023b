// The reviewer's answer for one account.
import icons { Icon }
import ../answering
import ../rules/directory { AccountId }
import ../rules/review { Review }
import ../rules/succession { remaining_admins }
import ../session
import ../wording
import ./person_dialog { PersonDialog }
import ./remove_all { RemoveAll }

const max_admins_named = 5

pub view Decision(review: Review, id: AccountId) {
  account = review.directory.account(id)
  is_own = account.holder == session.reviewer

  <div class="decision">
    <RemoveAll review={review} card={id} reviewer={review.reviewer(id)} key={id}/>
    for at, pass in review.entry(id).passes key at {
      <p><Icon name={icons.forward}/>{wording.describe_pass(review.directory, pass)}</p>
    }
    if is_own {
      <p><Icon name={icons.lock}/>"This account is yours, so someone else has to judge it."</p>
    } else if review.needs_successor(id) {
      <p>
        <Icon name={icons.shield_alert}/>
        "No other administrator of {account.tool} is staying, so removing this needs a successor."
      </p>
    } else if account.is_admin {
      <p class="remaining"><Icon name={icons.shield_check}/>{who_remains(review, id)}</p>
    }
    <input
      aria-label="Note"
      placeholder={
        if review.directory.was_to_go(account) and not is_own {
          "To keep this, add a note"
        } else {
          "Add a note for the record"
        }
      }
      value={answering.note_for(id)}
      on.input={answering.set_note(id, value)}
      on.keydown.enter={Window.focus("desk")}
    />
    <button class="keep" disabled={is_own} on.click={answering.decide(id, :keep)}>
      <Icon name={icons.check}/>"Keep"
    </button>
    <button class="remove" disabled={is_own} on.click={answering.remove(id)}>
      <Icon name={icons.x}/>"Remove"
    </button>
    <button on.click={answering.ask_for_recipient(id)}>
      <Icon name={icons.forward}/>"Pass on"
    </button>
  </div>
  if answering.asking == :successor(id) { <SuccessorDialog review={review} id={id}/> }
  if answering.asking == :recipient(id) { <RecipientDialog review={review} id={id}/> }
}

fn who_remains(review: Review, id: AccountId) -> Text {
  admins = remaining_admins(review.directory, review.entries, id)
  named = admins[..min(admins.size, max_admins_named)].map(other => {
    account = review.directory.account(other)
    role = if account.role == "" { "" } else { ", {account.role}" }
    "{review.directory.holder(other).name} ({wording.login_of(account)}{role})"
  })

  rest = if admins.size > named.size { " and {admins.size - named.size} more" } else { "" }
  "If this is removed, {review.directory.account(id).tool} is still run by {named.join(", ")}{rest}."
}

view SuccessorDialog(review: Review, id: AccountId) {
  tool = review.directory.account(id).tool

  <PersonDialog
    heading="Who takes over {tool}?"
    directory={review.directory}
    tool={tool}
    candidates={review.directory.staff().filter(person => review.may_succeed(id, person))}
    on.pick={answering.decide(id, :remove(value))}
    on.close={answering.stop_asking()}
  >
    "Choose a successor for {review.directory.holder(id).name}. It can't be you, or anyone who's losing {tool}."
  </PersonDialog>
}

view RecipientDialog(review: Review, id: AccountId) {
  <PersonDialog
    heading="Who should review this?"
    directory={review.directory}
    tool={review.directory.account(id).tool}
    candidates={review.directory.staff().filter(person => review.may_receive(id, person))}
    on.pick={answering.pass_on(id, value)}
    on.close={answering.stop_asking()}
  >
    "It goes to their queue, and is unreviewed until they answer. It can't go to its holder."
  </PersonDialog>
}
