// The question before a review starts: which of the strangers are really the lead?
import widgets/dialog { Dialog }
import ../draft

// `marked` has the names of those who are.
pub view StrangersDialog(edit marked: Set<Text>, on.close) {
  live own = draft.reading.strangers.filter(stranger => @marked.has(stranger.name))

  // A mark can make two rows one account, or leave a sign-in with two that it could be for.
  live old_notices = Set.of(draft.reading.notices)
  live new_notices = draft.reading_with(@own).notices.filter(notice => not @old_notices.has(notice))

  fn set_mark(name: Str, is_own: Bool) {
    if is_own { @marked.add(name) } else { @marked.swap_remove(name) }
  }

  <Dialog aria-label="Are any of these you?" on.close={on.close()}>
    <div class="stack">
      <h2>"Are any of these you?"</h2>
      <p class="muted">
        "They have accounts, but aren't on the staff list. Tick any that are you, so that someone else judges those accounts."
      </p>
      <ul class="strangers">
        for stranger in draft.reading.strangers {
          <li>
            <label>
              <input
                type="checkbox"
                aria-label="{stranger.name} is me"
                checked={@marked.has(stranger.name)}
                on.change={set_mark(stranger.name, checked)}
              />
              <span>
                <b>{stranger.name}</b>
                <Detail noun="Login" values={stranger.logins}/>
                <Detail noun="Email" values={stranger.emails}/>
                <Detail noun="Tool" values={stranger.tools}/>
              </span>
            </label>
          </li>
        }
      </ul>
      <div class="new-notices" role="status">
        for at, notice in @new_notices key at {
          <p>"{notice.sheet.title}, line {notice.line}: {notice.text}"</p>
        }
      </div>
      <div class="row">
        <button class="end" on.click={on.close()}>"Go back"</button>
        <button class="primary" on.click={draft.start_review(@own)}>
          if @own.is_empty() {
            "None of these is me"
          } else if @own.size < draft.reading.strangers.size {
            "The rest aren't me"
          } else {
            "These are all me"
          }
        </button>
      </div>
    </div>
  </Dialog>
}

view Detail(noun: Str, values: Set<Text>) {
  if values.is_empty() { return }
  <small class="muted">
    "{noun}{if values.size > 1 { "s" } else { "" }}: {values.keys().join(", ")}"
  </small>
}
