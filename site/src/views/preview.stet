// The sample's oddest account, as a picture of what the page does.
import ../reading/lists { read_lists }
import ../rules/queue { assess, oddest_first }
import ../sample/sample
import ../wording
import ./lineup { Lineups }

pub view Preview() {
  live directory = read_lists(sample.all_lists(), sample.export_date).directory
  live oddest = oddest_first(assess(@directory))[0]

  <aside class="preview" aria-label="An example">
    <hgroup>
      <h2>
        "Does {@directory.holder(@oddest.id).name} still need {@directory.account(@oddest.id).tool}?"
      </h2>
      <p>{wording.headlines(@oddest.findings)}</p>
    </hgroup>
    <Lineups directory={@directory} id={@oddest.id} findings={@oddest.findings}/>
  </aside>
}
