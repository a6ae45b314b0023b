// The accounts to close.
import icons { Icon }
import extra/data_table { column }
import ../downloads { download }
import ../reports/ledger { Line, removal_lines }
import ../reports/spreadsheet { spreadsheet }
import ../session
import ../wording
import ./frame { Frame }

pub view RemovalsScreen() at "/removals" in Frame {
  review = session.current else return
  removals = removal_lines(review, session.assessments)

  <title>"Removals · Quarterly Access Review"</title>
  <main class="flow">
    <header>
      <hgroup>
        <h1>"Removal list"</h1>
        <p>
          "{wording.count_accounts(removals.size)} to close. "
          if review.signed is none {
            "It's a draft until the review is signed off."
          } else {
            "It's been signed off."
          }
        </p>
      </hgroup>
      <button
        class="primary"
        disabled={removals.is_empty()}
        on.click={download(review, "removals.csv", spreadsheet(review, removals))}
      >
        <Icon name={icons.download}/>"Download the list"
      </button>
    </header>
    <RemovalTable removals={removals}/>
  </main>
}

view RemovalTable(removals: List<Line>) {
  live columns = [
    column("tool", "Tool"),
    column("person", "Person"),
    column("login", "Login"),
    column("role", "Role"),
    column("notes", "Notes", cell_class: "wrap"),
  ]
  live table = data_table.table(removals, line => "{line.id}", @columns)

  <data_table.Table
    table={@table}
    label="Accounts to close"
    empty="Accounts that you remove will be listed here."
  />
  <data_table.Footer table={@table}/>
}
