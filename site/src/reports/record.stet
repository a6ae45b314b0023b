// The record as a document that stands alone, to file or to print.
import markup
import ../rules/directory { Directory }
import ../rules/outcome { Outcome }
import ../rules/queue { Assessment }
import ../rules/review { Review }
import ../rules/verdicts { VerdictKind, accounts_with }
import ../wording
import ./follow_up { FollowUpLine, count_with, follow_up_lines }
import ./ledger { Line, lines_with }

const style: Html = embed "record_style.html"

// What the lead puts her name to.
pub fn statement(review: Review) -> Text {
  kept = accounts_with(review, :keep).size
  removed = accounts_with(review, :remove).size
  unreviewed = accounts_with(review, :unreviewed).size
  scope = "This review covers {wording.count_accounts(review.entries.size)}, as listed on {review.directory.as_of}"
  "{scope}: {kept} to keep, {removed} to remove and {unreviewed} left unreviewed. No reviewer judged their own access."
}

pub fn record_document(review: Review, assessments: [Assessment]) -> Html {
  title = "Access review, {wording.quarter(review.directory)}"
  signature = review.signed.map(
    date => "Signed off by {review.directory.name(review.lead)} on {date}."
  ) else "Draft: not signed off."
  sections = VerdictKind.all.map(kind => section(kind, lines_with(review, assessments, kind)))
  """
    <!doctype html>
    <html lang="en"><head><meta charset="utf-8"><title>{title}</title>{style}</head><body>
    <h1>{title}</h1><p>{statement(review)}</p><p class="signature">{signature}</p>
    {follow_up_section(review.directory)}{sections}
    </body></html>
    """
}

fn section(kind: VerdictKind, lines: [Line]) -> Html {
  heading: Html = "<h2>{kind.label} ({lines.size})</h2>"
  if lines.is_empty() { return heading }
  """
    {heading}<table><thead><tr>
    <th>Tool</th><th>Person</th><th>What stood out</th><th>Judged by</th><th>Notes</th>
    </tr></thead><tbody>{lines.map(row)}</tbody></table>
    """
}

fn row(line: Line) -> Html {
  """
    <tr><td>{line.tool}<small>{line.role}</small></td>
    <td>{line.person}<small>{line.job} · {line.login}</small></td><td>{line.findings}</td>
    <td>{line.reviewer}<small>{line.date?.text() else ""}</small></td><td>{line.notes}</td></tr>
    """
}

fn follow_up_section(directory: Directory) -> Html {
  earlier = directory.earlier else return ""
  lines = follow_up_lines(directory)
  counts = Outcome.all.map(outcome => "{outcome.label}: {count_with(lines, outcome)}").join(" · ")
  heading: Html =
    "<h2>Earlier removals ({lines.size})</h2><p>{wording.name_earlier(earlier)}</p><p>{counts}</p>"
  if lines.is_empty() { return heading }
  """
    {heading}<table><thead><tr>
    <th>Tool</th><th>Holder</th><th>Removed by</th><th>Outcome</th>
    </tr></thead><tbody>{lines.map(follow_up_row)}</tbody></table>
    """
}

fn follow_up_row(line: FollowUpLine) -> Html {
  """
    <tr><td>{line.tool}</td><td>{line.holder}<small>{line.login}</small></td>
    <td>{line.reviewer}<small>{line.date.text()}</small></td>
    <td>{line.outcome_label}<small>{line.successor}</small></td></tr>
    """
}
