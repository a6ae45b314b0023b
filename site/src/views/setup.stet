// The first screen, where the lists are pasted.
import icons { Icon }
import uploads
import ../draft
import ../erasing { may_erase }
import ../reading/dates { DateOrder }
import ../reading/sheets { Sheet }
import ../review_file
import ../session
import ./earlier_box { EarlierBox }
import ./paste_box { PasteBox }
import ./preview { Preview }
import ./strangers_dialog { StrangersDialog }

fn may_discard_lists() -> Bool {
  draft.is_blank or await may_erase("Discard the lists that are pasted here?", "Discard")
}

action try_sample() {
  skip if running

  if not await may_discard_lists() { return }
  draft.fill_with_sample()
  draft.start_review([])
}

pub view Setup() {
  <main class="setup">
    if session.is_unreadable {
      <p class="alert warning">
        "The review that was kept in this browser is damaged, and can't be opened."
      </p>
    }
    <header class="hero">
      <div class="stack">
        <p class="eyebrow"><Icon name={icons.key_round}/>"Quarterly Access Review"</p>
        <h1>"Who still needs what?"</h1>
        <p class="lede">
          "Paste four lists. Each account is compared with those of people in the same job, and the odd ones come first, with the reason why. Keep, remove or pass each on, then sign off."
        </p>
        <div class="row">
          <button class.primary={draft.pasted.is_blank()} on.click={try_sample()}>
            "Try it on a sample company"<Icon name={icons.arrow_right}/>
          </button>
          <uploads.FileButton
            accept=".json"
            multiple={false}
            on.files={for file in value { review_file.open(file) }}
          >
            "Open a saved review"
          </uploads.FileButton>
        </div>
        <small class="muted">"There's no server. What you paste stays in this browser."</small>
      </div>
      <Preview/>
    </header>
    <div class="row">
      <hgroup>
        <h2>"Start your own review"</h2>
        <p>"Copy each list from a spreadsheet with its headings, or drop a CSV file on it."</p>
      </hgroup>
      if not draft.is_blank {
        <button class="ghost end" on.click={if await may_discard_lists() { draft.clear() }}>
          "Clear the lists"
        </button>
      }
    </div>
    <div class="boxes">
      for sheet in Sheet.all { <PasteBox sheet={sheet}/> }
      <EarlierBox/>
    </div>
    <StartForm/>
  </main>
}

view StartForm() {
  var is_asking = false
  var marked = Set<Text>()
  live directory = draft.reading.directory
  live lead_key = draft.lead.map(id => draft.lead_key(@directory.person(id))) else ""
  live staff = @directory.staff().sorted_by(id => @directory.person(id).name)

  // Another tab may change these, and an answer covers only the strangers who were shown.
  task stop_asking_if_lists_change {
    restart on draft.pasted, @lead_key

    @is_asking = false
  }

  task drop_last_leads_marks {
    restart on @lead_key

    @marked.clear()
  }

  fn start() {
    if draft.reading.strangers.is_empty() { draft.start_review([]) } else { @is_asking = true }
  }

  if @is_asking {
    <StrangersDialog marked={edit @marked} on.close={@is_asking = false}/>
  }
  <form class="start" on.submit={start()}>
    <label>
      "You are"
      <select value={@lead_key} on.change={draft.set_lead(value)}>
        <option value="">"Choose your name"</option>
        for id in @staff key id {
          <option value={draft.lead_key(@directory.person(id))}>{@directory.name(id)}</option>
        }
      </select>
    </label>
    <label>
      "Lists exported on"
      <input
        type="date"
        required
        value={draft.export_date}
        on.change={draft.set_export_date(value)}
      />
    </label>
    <label>
      "Order of dates"
      <select value={draft.pasted.date_order} on.change={draft.set_date_order(value)}>
        <option value="">"Ask me if it's unclear"</option>
        for order in DateOrder.all { <option value={order.name}>{order.label}</option> }
      </select>
    </label>
    <button class="primary" disabled={draft.obstacle is not none}>"Start the review"</button>
    <p class="muted" role="status">
      {
        draft.obstacle
          else "{@directory.accounts.size.with_noun("account is", "accounts are")} ready to review."
      }
    </p>
  </form>
}
