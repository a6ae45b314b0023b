// Each account as a line of text, for the tables and the downloads.
import fields
import time { Date }
import ../rules/directory { Account, AccountId }
import ../rules/findings { Finding }
import ../rules/queue { Assessment }
import ../rules/review { Review }
import ../rules/roles
import ../rules/verdicts { VerdictKind, accounts_with, verdict_kind }
import ../wording

// `reviewer` and `date` are those of the verdict, so an unreviewed account has neither.
pub data Line {
  id: AccountId,
  person: Text,
  job: Text,
  tool: Text,
  login: Text,
  role: Text,
  findings: Text,
  verdict: Text,
  reviewer: Text,
  date: Date?,
  notes: Text,
}

pub Line is fields.Fields

// What someone who closes accounts, or audits the review, relies on in a line.
spec fn Line.is_faithful(self, review: Review) -> Bool {
  review.directory.has(@id)
    and @tool == review.directory.account(@id).tool
    and @login == wording.login_of(review.directory.account(@id))
    and @person == review.directory.holder(@id).name
    and match review.entry(@id).verdict {
      some(verdict) => @verdict == (if verdict.choice == :keep { "Keep" } else { "Remove" })
        and @reviewer == review.directory.name(verdict.reviewer)
        and @date == verdict.date
      none => @verdict == "Unreviewed" and @reviewer == "" and @date is none
    }
}

pub fn lines_with(review: Review, assessments: [Assessment], kind: VerdictKind) -> List<Line> {
  claim every id: AccountId {
    result.map(line => line.id).count_of(id)
      == if review.directory.has(id) and verdict_kind(review.entry(id)) == kind { 1 } else { 0 }
  }

  claim every line in result { line.is_faithful(review) }

  accounts_with(review, kind)
    .map(id => line_for(review, id, assessments[Int(id)].findings))
    .sorted_by(line => (line.tool, line.person))
}

pub fn removal_lines(review: Review, assessments: [Assessment]) -> List<Line> {
  claim every id: AccountId {
    result.map(line => line.id).count_of(id)
      == if review.directory.has(id) and review.entry(id).is_removed() { 1 } else { 0 }
  }

  claim every line in result { line.is_faithful(review) }

  // The harm: an account is closed though nobody, or only its holder, asked for that.
  claim every line in result {
    review.entry(line.id).verdict is some(verdict)
      and verdict.choice != :keep
      and verdict.reviewer != review.directory.account(line.id).holder
  }

  lines_with(review, assessments, :remove)
}

pub fn all_lines(review: Review, assessments: [Assessment]) -> List<Line> {
  claim every id: AccountId {
    result.map(line => line.id).count_of(id) == if review.directory.has(id) { 1 } else { 0 }
  }

  claim every line in result { line.is_faithful(review) }

  VerdictKind.all.flat_map(kind => lines_with(review, assessments, kind))
}

fn line_for(review: Review, id: AccountId, findings: [Finding]) -> Line {
  claim result.id == id and result.is_faithful(review)

  account = review.directory.account(id)
  entry = review.entry(id)
  Line {
    id,
    person: review.directory.holder(id).name,
    job: wording.job_of(review.directory.holder(id)),
    tool: account.tool,
    login: wording.login_of(account),
    role: role_of(account),
    findings: wording.headlines(findings),
    verdict: verdict_kind(entry).label,
    reviewer: entry.verdict.map(verdict => review.directory.name(verdict.reviewer)) else "",
    date: entry.verdict?.date,
    notes: notes_on(review, id).join(" "),
  }
}

pub fn role_of(account: Account) -> Text {
  is_unsaid = account.is_admin and not roles.affirms(account.role, "admin")
  if is_unsaid { "{account.role} (admin)".trim() } else { account.role }
}

// Returns what else the record has to say about an account, a sentence at a time.
pub fn notes_on(review: Review, id: AccountId) -> List<Text> {
  entry = review.entry(id)
  var notes = List<Text>()
  if entry.successor() is some(successor) {
    notes.push("First make {review.directory.name(successor)} an administrator.")
  }

  for pass in entry.passes { notes.push(wording.describe_pass(review.directory, pass)) }
  if entry.verdict is some(verdict) {
    if verdict.is_again {
      notes.push("Kept again in a batch.")
    } else if verdict.is_batch {
      notes.push(if entry.is_removed() { "Removed in a batch." } else { "Kept in a batch." })
    }

    if verdict.note != "" { notes.push("Reason: “{verdict.note}”") }
  }

  notes
}
