// Each account as a line of text, for the tables and the downloads.
import fields
import time { Date }
import ../rules/directory { Account, AccountId }
import ../rules/outcome { Outcome, accounts_with, outcome_of }
import ../rules/queue { Assessment }
import ../rules/review { Review }
import ../rules/roles
import ../wording

// `reviewer` and `date` are those of the verdict, so an unreviewed account has neither.
pub data Line {
  id: AccountId,
  person: Text,
  job: Text,
  tool: Text,
  login: Text,
  role: Text,
  findings: Text,
  outcome: Text,
  reviewer: Text,
  date: Date?,
  notes: Text,
}

pub Line is fields.Fields

pub fn lines_with(review: Review, assessments: [Assessment], outcome: Outcome) -> List<Line> {
  accounts_with(review, outcome)
    .map(id => line_for(review, assessments[Int(id)]))
    .sorted_by(line => (line.tool, line.person))
}

pub fn all_lines(review: Review, assessments: [Assessment]) -> List<Line> {
  Outcome.all.flat_map(outcome => lines_with(review, assessments, outcome))
}

fn line_for(review: Review, assessment: Assessment) -> Line {
  id = assessment.id
  account = review.directory.account(id)
  entry = review.entry(id)
  Line {
    id,
    person: review.directory.holder(id).name,
    job: wording.job_of(review.directory.holder(id)),
    tool: account.tool,
    login: wording.login_of(account),
    role: role_of(account),
    findings: wording.headlines(assessment.findings),
    outcome: outcome_of(entry).label,
    reviewer: entry.verdict.map(verdict => review.directory.name(verdict.reviewer)) else "",
    date: entry.verdict?.date,
    notes: notes_on(review, id).join(" "),
  }
}

fn role_of(account: Account) -> Text {
  is_unsaid = account.is_admin and not roles.affirms(account.role, "admin")
  if is_unsaid { "{account.role} (admin)".trim() } else { account.role }
}

// Returns what else the record has to say about an account, a sentence at a time.
pub fn notes_on(review: Review, id: AccountId) -> List<Text> {
  entry = review.entry(id)
  var notes = List<Text>()
  if entry.successor() is some(successor) {
    notes.push("First make {review.directory.name(successor)} an administrator.")
  }

  for pass in entry.passes { notes.push(wording.describe_pass(review.directory, pass)) }
  if entry.verdict is some(verdict) {
    if verdict.is_batch { notes.push("Kept in a batch.") }
    if verdict.note != "" { notes.push("Reason: “{verdict.note}”") }
  }

  notes
}
