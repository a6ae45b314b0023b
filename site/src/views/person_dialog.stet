// A dialog for naming a colleague, which offers first those who know the tool.
import avatar { Avatar }
import text_search
import widgets/combobox { Combobox }
import widgets/dialog { Dialog }
import ../rules/directory { Directory, PersonId }
import ../rules/peers { usage_by_tool }
import ../wording

const max_options = 50

pub view PersonDialog(
  heading: Str,
  directory: Directory,
  tool: Str,
  candidates: [PersonId],
  on.pick: PersonId,
  on.close,
  children: view(),
) {
  var search = ""
  live usage = usage_by_tool(directory)[tool]
  live matches = candidates
    .filter(
      id => text_search.contains("{directory.person(id).name} {directory.person(id).job}", @search)
    )
    .sorted_by(id => (not @usage.admins.has(id), not @usage.holders.has(id)))

  <Dialog aria-label={heading} on.close={on.close()}>
    <div class="stack">
      <h2>{heading}</h2>
      <p class="muted">children()</p>
      if candidates.is_empty() {
        <p class="alert warning">"Nobody on the staff list is able to."</p>
      } else {
        <Combobox
          aria-label="Find a colleague"
          placeholder="Find a colleague"
          mode={:always_open}
          text={@search}
          options={@matches[..min(@matches.size, max_options)]}
          on.input={@search = value}
          on.pick={on.pick(value)}
        >
          view row(id) {
            <span class="candidate">
              <Avatar name={directory.person(id).name} aria-hidden="true"/>
              <span>
                <b>{directory.name(id)}</b>" "
                <small class="muted">{wording.job_of(directory.person(id))}</small>
              </span>
              if @usage.admins.has(id) {
                <span class="badge">"Runs it"</span>
              } else if @usage.holders.has(id) {
                <span class="badge">"Has it"</span>
              }
            </span>
          }
        </Combobox>
      }
      <div class="row"><button class="end" on.click={on.close()}>"Cancel"</button></div>
    </div>
  </Dialog>
}
