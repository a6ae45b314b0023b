// The record as a document that stands alone, to file or to print.
import markup
import ../rules/outcome { Outcome, accounts_with }
import ../rules/queue { Assessment }
import ../rules/review { Review }
import ../wording
import ./ledger { Line, lines_with }

const style: Html = embed "record_style.html"

// What the lead puts her name to.
pub fn statement(review: Review) -> Text {
  kept = accounts_with(review, :keep).size
  removed = accounts_with(review, :remove).size
  unreviewed = accounts_with(review, :unreviewed).size
  scope = "This review covers {wording.count_accounts(review.entries.size)}, as listed on {review.directory.as_of}"
  "{scope}: {kept} to keep, {removed} to remove and {unreviewed} left unreviewed. No reviewer judged their own access."
}

pub fn record_document(review: Review, assessments: [Assessment]) -> Html {
  title = "Access review, {wording.quarter(review.directory)}"
  signature = review.signed.map(
    date => "Signed off by {review.directory.name(review.lead)} on {date}."
  ) else "Draft: not signed off."
  sections = Outcome.all.map(outcome => section(outcome, lines_with(review, assessments, outcome)))
  """
    <!doctype html>
    <html lang="en"><head><meta charset="utf-8"><title>{title}</title>{style}</head><body>
    <h1>{title}</h1><p>{statement(review)}</p><p class="signature">{signature}</p>
    {sections}
    </body></html>
    """
}

fn section(outcome: Outcome, lines: [Line]) -> Html {
  heading: Html = "<h2>{outcome.label} ({lines.size})</h2>"
  if lines.is_empty() { return heading }
  """
    {heading}<table><thead><tr>
    <th>Tool</th><th>Person</th><th>What stood out</th><th>Judged by</th><th>Notes</th>
    </tr></thead><tbody>{lines.map(row)}</tbody></table>
    """
}

fn row(line: Line) -> Html {
  """
    <tr><td>{line.tool}<small>{line.role}</small></td>
    <td>{line.person}<small>{line.job} · {line.login}</small></td><td>{line.findings}</td>
    <td>{line.reviewer}<small>{line.date?.text() else ""}</small></td><td>{line.notes}</td></tr>
    """
}
