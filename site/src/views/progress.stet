// How far the whole review has got.
import ../rules/review { Review }
import ../rules/verdicts { accounts_with }

pub view Progress(review: Review) {
  live kept = accounts_with(review, :keep).size
  live removed = accounts_with(review, :remove).size
  live unreviewed = accounts_with(review, :unreviewed).size

  <div class="progress">
    <div class="bar" aria-hidden="true">
      <span class="kept" style.flex-grow={@kept}></span>
      <span class="removed" style.flex-grow={@removed}></span>
      <span style.flex-grow={@unreviewed}></span>
    </div>
    <small class="muted">"{@kept} kept · {@removed} to remove · {@unreviewed} unreviewed"</small>
  </div>
}
