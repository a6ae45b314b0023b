// The batch "Keep again": its button, and the accounts and earlier notes to read before confirming.
import fields
import icons { Icon }
import extra/data_table { column }
import widgets/dialog { Dialog }
import ../answering
import ../rules/directory { AccountId, Directory }
import ../rules/keep_again { offer_to_keep_again }
import ../rules/review { Review }
import ../session
import ../wording

data Listed { id: AccountId, account: Text, login: Text, finding: Text, note: Text }
pub Listed is fields.Fields

fn describe(directory: Directory, id: AccountId) -> Listed {
  account = directory.account(id)
  verdict = directory.match_of(account)?.verdict else panic("only a kept account is offered")
  Listed {
    id,
    account: "{directory.holder(id).name} · {account.tool}",
    login: wording.login_of(account),
    finding: wording.headlines(session.findings_of(id)),
    note: if verdict.note == "" {
      ""
    } else {
      wording.with_note("{verdict.reviewer}:", verdict.note)
    },
  }
}

pub view KeepAgain(review: Review) {
  // A yes covers only the accounts that were on offer when the question was asked.
  var shown: List<Listed>? = none
  live offered = offer_to_keep_again(review, session.waiting)

  task drop_last_reviewers_question {
    restart on session.reviewer

    @shown = none
  }

  if not @offered.is_empty() {
    <button class="batch" on.click={@shown = @offered.map(id => describe(review.directory, id))}>
      <Icon name={icons.history}/>"Keep again · {@offered.size}"
    </button>
  }
  if @shown is some(listed) { <Question listed={listed} on.close={@shown = none}/> }
}

view Question(listed: List<Listed>, on.close) {
  live columns = [
    column("account", "Account", cell_class: "wrap"),
    column("finding", "Then and now", width: 150),
    column("note", "Earlier note", cell_class: "wrap"),
  ]
  live table = data_table.table(listed, it => "{it.id}", @columns, is_paged: false)

  fn confirm() {
    answering.keep_again(listed.map(it => it.id))
    on.close()
  }

  heading = "Keep {wording.count_accounts(listed.size)} again?"

  <Dialog class="keep-again" aria-label={heading} on.close={on.close()}>
    <div class="stack">
      <h2>{heading}</h2>
      <p class="muted">
        "The earlier review kept each on its own, and its holder, job, role and finding haven't changed. These will be your verdicts, and the record will say that they were kept again in a batch."
      </p>
      <data_table.Table table={@table} label="Accounts to keep again" class="listed">
        view cell(it, field) {
          match field {
            "account" => <div>{it.account}<div class="muted">{it.login}</div></div>
            else => "{@table.cell_text(it, field)}"
          }
        }
      </data_table.Table>
      <div class="row">
        <button class="end" on.click={on.close()}>"Cancel"</button>
        <button class="primary" on.click={confirm()}>"Keep them again"</button>
      </div>
    </div>
  </Dialog>
}
