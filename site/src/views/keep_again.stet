// The second batch: its button, and the accounts and earlier notes to read before confirming.
import fields
import icons { Icon }
import extra/data_table { column }
import widgets/dialog { Dialog }
import ../answering
import ../rules/again { repeat_accounts }
import ../rules/directory { AccountId, Directory }
import ../rules/review { Review }
import ../session
import ../wording

data Repeat { id: AccountId, account: Text, login: Text, finding: Text, note: Text }
pub Repeat is fields.Fields

fn describe(directory: Directory, id: AccountId) -> Repeat {
  account = directory.account(id)
  verdict = directory.match_of(account)?.verdict else panic("only a kept account is offered")
  Repeat {
    id,
    account: "{directory.holder(id).name} · {account.tool}",
    login: wording.login_of(account),
    finding: wording.headlines(session.findings_of(id)),
    note: if verdict.note == "" {
      ""
    } else {
      wording.with_note("{verdict.reviewer}:", verdict.note)
    },
  }
}

pub view KeepAgain(review: Review) {
  // A yes covers only the accounts that were on offer when the question was asked.
  var shown: List<Repeat>? = none
  live offered = repeat_accounts(review, session.waiting)

  task drop_stale_question {
    restart on session.facts, session.reviewer

    @shown = none
  }

  if not @offered.is_empty() {
    <button class="batch" on.click={@shown = @offered.map(id => describe(review.directory, id))}>
      <Icon name={icons.history}/>"Keep again · {@offered.size}"
    </button>
  }
  if @shown is some(repeats) { <Question repeats={repeats} on.close={@shown = none}/> }
}

view Question(repeats: List<Repeat>, on.close) {
  live columns = [
    column("account", "Account", cell_class: "wrap"),
    column("finding", "Then and now", width: 150),
    column("note", "Earlier note", cell_class: "wrap"),
  ]
  live table = data_table.table(repeats, repeat => "{repeat.id}", @columns, is_paged: false)

  fn confirm() {
    answering.keep_all_again(repeats.map(repeat => repeat.id))
    on.close()
  }

  heading = "Keep {wording.count_accounts(repeats.size)} again?"

  <Dialog class="keep-again" aria-label={heading} on.close={on.close()}>
    <div class="stack">
      <h2>{heading}</h2>
      <p class="muted">
        "The earlier review kept each on its own, and its holder, job, role and finding haven't changed. These will be your verdicts, and the record will say that they were kept again in a batch."
      </p>
      <data_table.Table table={@table} label="Accounts to keep again" class="repeats">
        view cell(repeat, field) {
          match field {
            "account" => <div>{repeat.account}<div class="muted">{repeat.login}</div></div>
            else => "{@table.cell_text(repeat, field)}"
          }
        }
      </data_table.Table>
      <div class="row">
        <button class="end" on.click={on.close()}>"Cancel"</button>
        <button class="primary" on.click={confirm()}>"Keep them again"</button>
      </div>
    </div>
  </Dialog>
}
