// Everyone's access at a glance. People in one job sit together, so an odd account sticks out.
import fields
import extra/data_table { column }
import ../rules/directory { AccountId, Directory, PersonId }
import ../rules/peers { usage_by_tool }
import ../rules/review { Review }
import ../rules/verdicts { verdict_kind }
import ../session
import ../wording
import ./account_dialog { AccountDialog }
import ./frame { Frame }

data MapRow { id: PersonId, name: Text, job: Text }
pub MapRow is fields.Fields

// Jobs keep the order of the staff list, and tools that of the accounts.
fn map_rows(directory: Directory) -> List<MapRow> {
  var by_job = Map<Text, List<MapRow>>()
  for at, person in directory.people {
    by_job.get_or_insert(person.job, [])
      .push(MapRow { id: PersonId(at), name: person.name, job: wording.job_of(person) })
  }

  by_job.values().flat_map(rows => rows)
}

// The prefix keeps a tool that's called "name" or "job" apart from those columns.
fn field_for(tool: Str) -> Text { "tool {tool}" }

// A column is about as wide as its heading, so that many tools fit.
fn tool_column(tool: Text) -> data_table.Column {
  column(field_for(tool), tool, width: (32 + 7 * tool.char_count()).clamp(64, 200), has_data: false)
}

fn accounts_by_cell(directory: Directory) -> Map<(PersonId, Text), List<AccountId>> {
  var cells = Map<(PersonId, Text), List<AccountId>>()
  for at, account in directory.accounts {
    cells.get_or_insert((account.holder, field_for(account.tool)), []).push(AccountId(at))
  }

  cells
}

pub view MapScreen() at "/map" in Frame {
  review = session.current else return

  <title>"Map · Quarterly Access Review"</title>
  <main class="flow">
    <header>
      <hgroup>
        <h1>"Who has what"</h1>
        <p>
          "Each mark is an account, and a square one is an administrator's. Choose one to open it."
        </p>
      </hgroup>
    </header>
    <AccessMap review={review}/>
  </main>
}

view AccessMap(review: Review) {
  var opened: AccountId? = none
  var is_narrow = Window.matches_media("(max-width: 36rem)")
  live rows = map_rows(review.directory)
  live cells = accounts_by_cell(review.directory)
  live tools = usage_by_tool(review.directory).keys()
  live columns = [
    column("name", "Person", width: 140),
    column("job", "Job", hidden: @is_narrow, width: 190),
  ] + @tools.map(tool_column)
  live table = data_table.table(@rows, row => "{row.id}", @columns, is_paged: false)

  <div class="row">
    <data_table.Search table={@table}/>
    <Legend/>
  </div>
  <data_table.Table
    table={@table}
    label="Accounts by person and tool"
    class="map pin-first"
    cards={false}
  >
    view cell(row, field) {
      match field {
        "name" => "{row.name}"
        "job" => <span class="muted">{row.job}</span>
        else => for id in @cells.get((row.id, field)) else [] key id {
          <Mark review={review} id={id} on.click={@opened = id}/>
        }
      }
    }
  </data_table.Table>
  <AccountDialog review={review} opened={edit @opened}/>
}

view Mark(review: Review, id: AccountId, ...button) {
  kind = verdict_kind(review.entry(id))
  tier = session.assessments[Int(id)].tier()
  label = "{wording.account_title(review.directory, id)}: {if kind == :unreviewed { tier.label } else { kind.label }}"
  <button
    class="plain mark tier-{tier.name} verdict-{kind.name}"
    class.admin={review.directory.account(id).is_admin}
    aria-label={label}
    data-tip={label}
    ...
  ></button>
}

view Legend() {
  <ul class="row end legend">
    <li><span class="mark tier-out_of_place"></span>"Out of place"</li>
    <li><span class="mark tier-worth_a_look"></span>"Worth a look"</li>
    <li><span class="mark"></span>"Ordinary"</li>
    <li><span class="mark verdict-keep"></span>"Keep"</li>
    <li><span class="mark verdict-remove"></span>"Remove"</li>
  </ul>
}
