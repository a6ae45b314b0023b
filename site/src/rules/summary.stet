// Turning a signed review into what the next one needs of it.
import ./directory { AccountId, Directory }
import ./earlier { Earlier, EarlierAccount, EarlierChoice, EarlierVerdict, Exception, LoneFinding }
import ./entry { Verdict }
import ./findings { Finding, lone_finding }
import ./oddness { are_findings_of, has_only }
import ./queue { assess }
import ./review { Review }

spec fn is_summary_of(then: EarlierAccount, review: Review, id: AccountId) -> Bool {
  (account, holder) = (review.directory.account(id), review.directory.holder(id))
  then.tool == account.tool
    and then.login == account.login
    and then.holder == holder.name
    and then.is_removed() == review.entry(id).is_removed()
    and match review.entry(id).verdict {
      none => then.verdict is none
      some(verdict) => then.verdict is some(it)
        and it.reviewer == review.directory.name(verdict.reviewer)
        and it.date == verdict.date
        and it.note == verdict.note
        and (it.choice == :kept)
          == (verdict.choice == :keep and not verdict.is_batch and not verdict.is_again)
    }
    and every kind: LoneFinding {
      (then.exception?.finding == kind) == has_only(kind, review.directory, account)
    }
    and if then.exception is some(it) { it.job == holder.job and it.role == account.role }
}

// Returns none if the review isn't signed.
pub fn summarize(review: Review) -> Earlier? {
  claim (result is none) == (review.signed is none)
  claim if result is some(earlier) {
    earlier.as_of == review.directory.as_of
      and earlier.accounts.size == review.entries.size
      and every at, then in earlier.accounts { is_summary_of(then, review, AccountId(at)) }
  }

  signed = try review.signed
  Earlier {
    as_of: review.directory.as_of,
    lead: review.directory.name(review.lead),
    signed,
    accounts: assess(review.directory).map(it => summarize_account(review, it.id, it.findings)),
  }
}

fn summarize_account(review: Review, id: AccountId, findings: [Finding]) -> EarlierAccount {
  proved require review.directory.has(id)
  proved require are_findings_of(findings, review.directory, review.directory.account(id))
  claim is_summary_of(result, review, id)

  (account, holder) = (review.directory.account(id), review.directory.holder(id))
  EarlierAccount {
    tool: account.tool,
    login: account.login,
    qualifier: account.qualifier,
    holder: holder.name,
    verdict: review.entry(id).verdict.map(verdict => summarize_verdict(review.directory, verdict)),
    exception: lone_finding(findings)
      .map(finding => Exception { finding, job: holder.job, role: account.role }),
  }
}

fn summarize_verdict(directory: Directory, verdict: Verdict) -> EarlierVerdict {
  choice: EarlierChoice = match verdict.choice {
    :keep if verdict.is_again => :kept_again
    :keep => if verdict.is_batch { :kept_in_batch } else { :kept }
    :remove(successor) => :removed(successor.map(person => directory.person(person).name))
  }

  EarlierVerdict {
    choice,
    reviewer: directory.name(verdict.reviewer),
    date: verdict.date,
    note: verdict.note,
  }
}
