// Turning a signed review into what the next one needs of it.
import ./directory { AccountId, Directory }
import ./earlier { Earlier, EarlierAccount, EarlierChoice, EarlierVerdict }
import ./entry { Verdict }
import ./review { Review }

// Returns none if the review isn't signed.
pub fn summarize(review: Review) -> Earlier? {
  signed = try review.signed
  Earlier {
    as_of: review.directory.as_of,
    lead: review.directory.name(review.lead),
    signed,
    accounts: review.directory.account_ids().map(id => summarize_account(review, id)),
  }
}

fn summarize_account(review: Review, id: AccountId) -> EarlierAccount {
  account = review.directory.account(id)
  EarlierAccount {
    tool: account.tool,
    login: account.login,
    qualifier: account.qualifier,
    holder: review.directory.holder(id).name,
    verdict: review.entry(id).verdict.map(verdict => summarize_verdict(review.directory, verdict)),
  }
}

fn summarize_verdict(directory: Directory, verdict: Verdict) -> EarlierVerdict {
  choice: EarlierChoice = match verdict.choice {
    :keep => if verdict.is_batch { :kept_in_batch } else { :kept }
    :remove(successor) => :removed(successor.map(person => directory.person(person).name))
  }

  EarlierVerdict {
    choice,
    reviewer: directory.name(verdict.reviewer),
    date: verdict.date,
    note: verdict.note,
  }
}
