// The batch "Remove all": its button, and the list to read before confirming.
import fields
import icons { Icon }
import extra/data_table { column }
import widgets/dialog { Dialog }
import ../answering
import ../reports/ledger { role_of }
import ../rules/directory { AccountId, PersonId }
import ../rules/remove_all { offer_to_remove_all, held_back }
import ../rules/review { Refusal, Review }
import ../session
import ../wording

// An account that has a `refusal` stays in the queue.
data Listed { key id: AccountId, tool: Text, login: Text, role: Text, refusal: Refusal? }
pub Listed is fields.Fields

fn describe(review: Review, offered: [AccountId], reviewer: PersonId) -> List<Listed> {
  refusals = held_back(review, offered, reviewer)
  offered.map(id => {
    account = review.directory.account(id)
    Listed {
      id,
      tool: account.tool,
      login: wording.login_of(account),
      role: role_of(account),
      refusal: refusals.get(id),
    }
  })
}

pub view RemoveAll(review: Review, card: AccountId, reviewer: PersonId) {
  // A yes covers only the accounts that were listed when the question was asked.
  var shown: List<Listed>? = none
  live offered = offer_to_remove_all(review, card, reviewer)

  task drop_last_reviewers_question {
    restart on reviewer

    @shown = none
  }

  holder = review.directory.holder(card).name

  if @offered.size >= 2 {
    <div class="offer">
      <span class="muted">"{@offered.size} of {holder}'s accounts are waiting for you."</span>
      <button
        disabled={review.directory.account(card).holder == reviewer}
        on.click={@shown = describe(review, @offered, reviewer)}
      >
        <Icon name={icons.user_minus}/>"Remove all {@offered.size}"
      </button>
    </div>
  }
  if @shown is some(listed) {
    <Question card={card} holder={holder} listed={listed} on.close={@shown = none}/>
  }
}

view Question(card: AccountId, holder: Str, listed: List<Listed>, on.close) {
  live going = listed.filter(it => it.refusal is none)
  live columns = [
    column("tool", "Account", cell_class: "wrap"),
    column("role", "Role", width: 110, cell_class: "wrap"),
  ]
  live table = data_table.table(@going, it => "{it.id}", @columns, is_paged: false)

  fn confirm() {
    answering.remove_all(card, @going.map(it => it.id))
    on.close()
  }

  heading = if @going.is_empty() {
    "None of {holder}'s accounts can be removed in a batch"
  } else {
    "Remove {@going.size} of {holder}'s accounts?"
  }

  <Dialog class="remove-all" aria-label={heading} on.close={on.close()}>
    <div class="stack">
      <h2>{heading}</h2>
      if not @going.is_empty() {
        <p class="muted">
          "Each takes the note on this card, unless it already has one of yours. The record will say that they were removed in a batch."
        </p>
        <data_table.Table table={@table} label="Accounts to remove" class="going" cards={false}>
          view cell(it, field) {
            match field {
              "tool" => <div>{it.tool}<div class="muted">{it.login}</div></div>
              else => "{it.role}"
            }
          }
        </data_table.Table>
      }
      for it in listed {
        refusal = it.refusal else continue
        <p class="alert warning">
          "{it.tool} ({[it.login, it.role].filter(text => text != "").join(", ")}) stays in your queue, to be answered on its own card. {refusal.message}"
        </p>
      }
      <div class="row">
        <button class="end" on.click={on.close()}>"Cancel"</button>
        <button class="danger" disabled={@going.is_empty()} on.click={confirm()}>
          "Remove them"
        </button>
      </div>
    </div>
  </Dialog>
}
