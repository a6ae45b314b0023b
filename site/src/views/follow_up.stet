// The part of the record that says what became of the earlier review's removals.
import icons { Icon }
import extra/data_table { column }
import ../downloads { download }
import ../reports/follow_up { count_with, follow_up_lines }
import ../reports/spreadsheet { follow_up_spreadsheet }
import ../rules/earlier { Earlier }
import ../rules/outcome { Outcome }
import ../rules/review { Review }
import ../session
import ../wording

pub view FollowUp(review: Review, earlier: Earlier) {
  live lines = session.facts.map(follow_up_lines) else []
  live columns = [
    column("tool", "Tool"),
    column("login", "Login"),
    column("holder", "Holder"),
    column("reviewer", "Removed by"),
    column("date", "On"),
    column("outcome_label", "Outcome"),
    column("successor", "Successor", cell_class: "wrap"),
  ]
  live table = data_table.table(@lines, line => "{line.at}", @columns)

  <section class="stack follow-up">
    <header class="row">
      <hgroup><h2>"Earlier removals"</h2><p>{wording.name_earlier(earlier)}</p></hgroup>
      <button
        class="end"
        disabled={@lines.is_empty()}
        on.click={download(review, "follow-up.csv", follow_up_spreadsheet(review, @lines))}
      >
        <Icon name={icons.download}/>"Follow-up spreadsheet"
      </button>
    </header>
    <dl class="stats">
      for outcome in Outcome.all {
        <div><dt>{outcome.label}</dt><dd>"{count_with(@lines, outcome)}"</dd></div>
      }
    </dl>
    <data_table.Table table={@table} label="Earlier removals" empty="That review removed nothing."/>
    <data_table.Footer table={@table}/>
  </section>
}
