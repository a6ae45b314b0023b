// Turning a signed review into what the next one needs of it.
import ./directory { AccountId, Directory }
import ./earlier { Earlier, EarlierAccount, EarlierChoice, EarlierVerdict, Exception }
import ./entry { Verdict }
import ./findings { Finding, lone_finding }
import ./queue { assess }
import ./review { Review }

// Returns none if the review isn't signed.
pub fn summarize(review: Review) -> Earlier? {
  signed = try review.signed
  Earlier {
    as_of: review.directory.as_of,
    lead: review.directory.name(review.lead),
    signed,
    accounts: assess(review.directory).map(it => summarize_account(review, it.id, it.findings)),
  }
}

fn summarize_account(review: Review, id: AccountId, findings: [Finding]) -> EarlierAccount {
  (account, holder) = (review.directory.account(id), review.directory.holder(id))
  EarlierAccount {
    tool: account.tool,
    login: account.login,
    qualifier: account.qualifier,
    holder: holder.name,
    verdict: review.entry(id).verdict.map(verdict => summarize_verdict(review.directory, verdict)),
    exception: lone_finding(findings)
      .map(finding => Exception { finding, job: holder.job, role: account.role }),
  }
}

fn summarize_verdict(directory: Directory, verdict: Verdict) -> EarlierVerdict {
  choice: EarlierChoice = match verdict.choice {
    :keep if verdict.is_again => :kept_again
    :keep => if verdict.is_batch { :kept_in_batch } else { :kept }
    :remove(successor) => :removed(successor.map(person => directory.person(person).name))
  }

  EarlierVerdict {
    choice,
    reviewer: directory.name(verdict.reviewer),
    date: verdict.date,
    note: verdict.note,
  }
}
