// A dialog for naming a colleague, which offers first those who know the tool.
import avatar { Avatar }
import text_search
import widgets/combobox { Listbox }
import widgets/dialog { Dialog }
import ../rules/directory { Directory, PersonId }
import ../rules/peers { usage_by_tool }
import ../rules/succession { is_working_admin }
import ../wording

const max_options = 50

pub view PersonDialog(
  heading: Str,
  directory: Directory,
  tool: Str,
  candidates: [PersonId],
  on.pick: PersonId,
  on.close,
  children: view(),
) {
  var search = ""
  live usage = usage_by_tool(directory)[tool]
  live admins = Set.of(
    directory.accounts.filter(it => is_working_admin(directory, it, tool)).map(it => it.holder)
  )
  live matches = candidates
    .filter(
      id => text_search.contains("{directory.person(id).name} {directory.person(id).job}", @search)
    )
    .sorted_by(id => (not @admins.has(id), not @usage.holders.has(id)))
  live options = @matches[..min(@matches.size, max_options)]
  live list = combobox.choices(@options, mode: :always_open, on.pick: on.pick(value))

  fn press(key: KeyEvent) {
    // If the Enter that opened this is still held down, it mustn't pick whoever is first.
    if not (key.repeat and key.key == "Enter") { _ = @list.press(key) }
  }

  <Dialog aria-label={heading} on.close={on.close()}>
    <div class="stack">
      <h2>{heading}</h2>
      <p class="muted">children()</p>
      if candidates.is_empty() {
        <p class="alert warning">"Nobody on the staff list is able to."</p>
      } else {
        <input
          role="combobox"
          aria-label="Find a colleague"
          aria-autocomplete="list"
          aria-expanded={@list.is_showing}
          aria-controls={@list.id}
          aria-activedescendant={@list.active_id}
          autocomplete="off"
          placeholder="Find a colleague"
          value={edit @search}
          on.input={@list.start_over()}
          on.keydown={press(event)}
        />
        <Listbox list={@list} no_options="No matches">
          view row(id) {
            <span class="candidate">
              <Avatar name={directory.person(id).name} aria-hidden="true"/>
              <span>
                <b>{directory.name(id)}</b>" "
                <small class="muted">{wording.job_of(directory.person(id))}</small>
              </span>
              if @admins.has(id) {
                <span class="badge">"Runs it"</span>
              } else if @usage.holders.has(id) {
                <span class="badge">"Has it"</span>
              }
            </span>
          }
        </Listbox>
      }
      <div class="row"><button class="end" on.click={on.close()}>"Cancel"</button></div>
    </div>
  </Dialog>
}
