// The words for findings, which the screens and the downloads share.
import locale
import time { Date }
import ./reading/spelling { alias }
import ./rules/directory { Account, AccountId, Directory, Person, SignIn }
import ./rules/earlier { Earlier, EarlierAccount, EarlierVerdict }
import ./rules/entry { Pass }
import ./rules/findings { Finding }
import ./rules/peers { Share }

pub fn quarter(directory: Directory) -> Text { quarter_of(directory.as_of) }

fn quarter_of(date: Date) -> Text { "Q{(date.month + 2) / 3} {date.year}" }

pub fn name_earlier(earlier: Earlier) -> Text {
  "The {quarter_of(earlier.as_of)} review covered {count_accounts(earlier.accounts.size)}, as listed on {earlier.as_of}. {earlier.lead} signed it off on {earlier.signed}."
}

pub fn too_late(earlier: Earlier) -> Text {
  "The earlier review was exported on {earlier.as_of}, which isn't before these lists."
}

pub fn count_accounts(count: Int) -> Text { count.with_noun("account", "accounts") }

pub fn job_of(person: Person) -> Text {
  if person.standing == :unlisted { return "Not on the staff list" }
  job = if person.job == "" { "No job given" } else { person.job }
  if person.standing == :left { "{job} (left)" } else { job }
}

pub fn headline(finding: Finding) -> Text {
  match finding {
    :removal_not_done => "Removal not done"
    :removal_unclear => "Removal unclear"
    :only_disabled => "Only disabled"
    :holder_left => "Has left"
    :holder_unlisted => "Unknown holder"
    :leftover(_, _) => "From an old job"
    :rare(_) => "Peers lack it"
    :rare_admin(_) => "Unusual admin"
    :dormant(days) => "Idle {days} days"
    :unused => "Never used"
    :no_sign_in_date => "No sign-in date"
    :no_peers => "No peers"
  }
}

pub fn headlines(findings: [Finding]) -> Text { findings.map(headline).join(" · ") }

pub fn explain(directory: Directory, id: AccountId, finding: Finding) -> Text {
  (name, tool) = (directory.holder(id).name, directory.account(id).tool)
  match finding {
    :removal_not_done => "This account was to be removed, but it's still open."
    :removal_unclear =>
      "This may be an account that was to be removed, since it has the same login or holder."
    :only_disabled => "This account was to be removed, but it has only been disabled."
    :holder_left => "{name} no longer works here, but this account is still open."
    :holder_unlisted =>
      "Nobody on the staff list goes by {name}. It may be a robot, a guest or a leaver."
    :leftover(change, left_out) => {
      reason = "It seems to survive from the {change.old_job} job, which {name} left on {locale.date(change.date)}."
      if left_out == 0 { return reason }
      "{reason} That's after leaving out {left_out.with_noun("teammate", "teammates")} who came from {change.old_job} too, and could have the same leftovers."
    }
    :rare(share) => "{peers_who(share, "has", "have")} {tool}."
    :rare_admin(share) => "{peers_who(share, "administers", "administer")} {tool}."
    :dormant(_) => "Nobody has signed in to it for a quarter or more."
    :unused => "Nobody has ever signed in to it."
    :no_sign_in_date => "{tool} has sign-in dates for other accounts, but none for this one."
    :no_peers => "Nobody else has this job, so there's no one to compare with."
  }
}

fn peers_who(share: Share, singular: Str, plural: Str) -> Text {
  others = "of the {share.total} other people in this job"
  match share.count {
    0 if share.total == 1 => "The one other person in this job doesn't {plural}"
    0 => "None {others} {singular}"
    1 => "Only 1 {others} {singular}"
    else => "Only {share.count} {others} {plural}"
  }
}

expect peers_who(Share { count: 2, total: 7 }, "has", "have")
  == "Only 2 of the 7 other people in this job have"

pub fn describe_pass(directory: Directory, pass: Pass) -> Text {
  with_note(
    "{directory.name(pass.sender)} passed this to {directory.name(pass.recipient)}.",
    pass.note,
  )
}

// Returns what the earlier review made of this account's match, or of the one that it resembles.
pub fn describe_link(directory: Directory, id: AccountId) -> Text? {
  (earlier, link) = (try directory.earlier, try directory.account(id).link)
  (:matched(at) | :resembles(at)) = link
  then = earlier.accounts[at]
  which = if link is :resembles(_) {
    "{then.holder} had {earlier_login(then)}, and "
  } else if alias(then.holder) != alias(directory.holder(id).name) {
    "when it was {then.holder}'s, "
  } else {
    ""
  }

  "In the {quarter_of(earlier.as_of)} review, {which}{describe_earlier_verdict(then.verdict)}"
}

fn describe_earlier_verdict(given: EarlierVerdict?) -> Text {
  verdict = given else return "it was left unreviewed."
  deed = match verdict.choice {
    :kept => "kept it"
    :kept_in_batch => "kept it in a batch"
    :kept_again => "kept it again in a batch"
    :removed(_) => "chose to remove it"
  }

  with_note("{verdict.reviewer} {deed} on {locale.date(verdict.date)}.", verdict.note)
}

pub fn with_note(text: Str, note: Str) -> Text {
  if note == "" { text } else { "{text} “{note}”" }
}

pub fn account_title(directory: Directory, id: AccountId) -> Text {
  "{directory.holder(id).name}'s {directory.account(id).tool}"
}

// Returns an account's login, with whatever else it takes to close the right one.
pub fn login_of(account: Account) -> Text { qualified(account.login, account.qualifier) }

pub fn earlier_login(account: EarlierAccount) -> Text {
  qualified(account.login, account.qualifier)
}

fn qualified(login: Str, qualifier: Text?) -> Text {
  if qualifier is some(text) { "{login} ({text})" } else { login }
}
