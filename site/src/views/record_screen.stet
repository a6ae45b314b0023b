// The record of what was checked, with a line for every account.
import icons { Icon }
import extra/data_table { DataTable, column }
import ../downloads { download }
import ../reports/ledger { all_lines }
import ../reports/record { record_document }
import ../reports/spreadsheet { spreadsheet }
import ../review_file
import ../rules/directory { AccountId }
import ../rules/review { Review }
import ../rules/verdicts { VerdictKind, accounts_with, verdict_kind }
import ../session
import ./account_dialog { AccountDialog }
import ./follow_up { FollowUp }
import ./frame { Frame }
import ./sign_off { SignOff }
import ./verdict_badge { VerdictBadge }

pub view RecordScreen() at "/record" in Frame {
  review = session.current else return

  <title>"Record · Quarterly Access Review"</title>
  <main class="flow">
    <header>
      <hgroup>
        <h1>"Record"</h1>
        <p>"Every account has one verdict, or is listed as unreviewed."</p>
      </hgroup>
      <div class="row">
        <button
          on.click={download(
            review,
            "record.html",
            record_document(review, session.assessments).text(),
          )}
        >
          <Icon name={icons.download}/>"Printable record"
        </button>
        <button
          on.click={download(
            review,
            "record.csv",
            spreadsheet(review, all_lines(review, session.assessments)),
          )}
        >
          <Icon name={icons.download}/>"Spreadsheet"
        </button>
        if review.signed is not none {
          <button class="primary" on.click={review_file.save(review)}>
            <Icon name={icons.save}/>"Save for next quarter"
          </button>
        }
      </div>
    </header>
    <SignOff review={review}/>
    <dl class="stats">
      <div><dt>"Accounts"</dt><dd>"{review.entries.size}"</dd></div>
      for kind in VerdictKind.all {
        <div><dt>{kind.label}</dt><dd>"{accounts_with(review, kind).size}"</dd></div>
      }
    </dl>
    <RecordTable review={review}/>
    if review.directory.earlier is some(earlier) { <FollowUp review={review} earlier={earlier}/> }
  </main>
}

view RecordTable(review: Review) {
  var opened: AccountId? = none
  live columns = [
    column("person", "Person", also_shows: ["login"]),
    column("tool", "Tool", filter: true),
    column("verdict", "Verdict", filter: true),
    column("findings", "What stood out", cell_class: "wrap"),
    column("reviewer", "Judged by"),
    column("date", "On", hidden: true),
    column("notes", "Notes", cell_class: "wrap"),
  ]
  live lines = all_lines(review, session.assessments)
  live table = data_table.table(@lines, line => "{line.id}", @columns)

  <DataTable table={@table} label="Every account">
    view cell(line, field) {
      match field {
        "person" => <div>
          <button class="link" aria-label="{line.person}, {line.tool}" on.click={@opened = line.id}>
            {line.person}
          </button>
          if review.directory.account(line.id).qualifier is some(qualifier) {
            <div class="muted">{qualifier}</div>
          }
        </div>
        "verdict" => <VerdictBadge kind={verdict_kind(review.entry(line.id))}/>
        else => "{@table.cell_text(line, field)}"
      }
    }
  </DataTable>
  <AccountDialog review={review} opened={edit @opened}/>
}
