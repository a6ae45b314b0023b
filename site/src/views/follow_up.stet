// The part of the record that says what became of the earlier review's removals.
import extra/data_table { column }
import ../reports/follow_up { count_with, follow_up_lines }
import ../rules/earlier { Earlier }
import ../rules/fate { Fate }
import ../session
import ../wording

pub view FollowUp(earlier: Earlier) {
  live lines = session.facts.map(follow_up_lines) else []
  live columns = [
    column("tool", "Tool"),
    column("login", "Login"),
    column("holder", "Holder"),
    column("reviewer", "Removed by"),
    column("date", "On"),
    column("outcome", "Outcome"),
    column("successor", "Successor", cell_class: "wrap"),
  ]
  live table = data_table.table(@lines, line => "{line.at}", @columns)

  <section class="stack follow-up">
    <hgroup><h2>"Earlier removals"</h2><p>{wording.name_earlier(earlier)}</p></hgroup>
    <dl class="stats">
      for fate in Fate.all {
        <div><dt>{fate.label}</dt><dd>"{count_with(@lines, fate)}"</dd></div>
      }
    </dl>
    <data_table.Table table={@table} label="Earlier removals" empty="That review removed nothing."/>
    <data_table.Footer table={@table}/>
  </section>
}
