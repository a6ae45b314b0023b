// What makes an account unusual.
import time
import ./directory { Account, Directory, JobChange }
import ./oddness {
  are_findings_of, has_survived, is_left_from, is_rare, is_shared_with_teammate, is_share_of,
  is_true_of, mentions, suits_old_job,
}
import ./peers { Comparison, Share, Usage, compare }

// An account that nobody has signed in to for a quarter is dormant.
pub const dormant_days = 90

pub type Finding =
  | holder_left
  | holder_unlisted
  | leftover(JobChange)
  | rare(Share)
  | rare_admin(Share)
  | dormant(days: Int)
  | unused
  | no_sign_in_date
  | no_peers

// Returns an account's findings, with the most telling first. `usage` is that of its tool.
pub fn findings_for(directory: Directory, account: Account, usage: Usage) -> List<Finding> {
  proved require usage.describes(directory.accounts, account.tool)
  claim are_findings_of(result, directory, account)
  claim if directory.is_employed(account.holder) and is_rare(directory, account, :any_account) {
    result.any(it => it is :rare(_))
  }

  // The harm: access that no teammate has is waved through as ordinary.
  claim if result.is_empty() { is_shared_with_teammate(directory, account) }

  var findings: List<Finding> = match directory.person(account.holder).standing {
    :employed => peer_findings(directory, account, usage)
    :left => [:holder_left]
    :unlisted => [:holder_unlisted]
  }

  if sign_in_finding(account, directory.as_of, usage) is some(finding) { findings.push(finding) }
  findings
}

fn peer_findings(directory: Directory, account: Account, usage: Usage) -> List<Finding> {
  proved require usage.describes(directory.accounts, account.tool)
  proved require directory.is_employed(account.holder)
  claim every finding in result { is_true_of(finding, directory, account) }
  claim every finding: Finding {
    if finding is :leftover(_) | :rare(_) | :rare_admin(_) | :no_peers
        and is_true_of(finding, directory, account) {
      mentions(result, finding)
    }
  }

  now = compare(directory, account.holder, directory.person(account.holder).job, usage)
  var findings = List<Finding>()
  if earlier_job(directory, account, usage, now) is some(change) {
    findings.push(:leftover(change))
  }

  if now.holders.total == 0 {
    findings.push(:no_peers)
  } else if now.holders.is_rare() {
    findings.push(:rare(now.holders))
  } else if account.is_admin and now.admins.is_rare() {
    findings.push(:rare_admin(now.admins))
  }

  findings
}

// Returns the move that this access has survived. `now` is how it compares in the present job.
fn earlier_job(
  directory: Directory,
  account: Account,
  usage: Usage,
  now: Comparison,
) -> JobChange? {
  proved require usage.describes(directory.accounts, account.tool)
  spec job = directory.person(account.holder).job
  proved require is_share_of(now.holders, directory, account, job, :any_account)
  proved require is_share_of(now.admins, directory, account, job, :admin_rights)
  claim if result is some(change) { is_left_from(directory, account, change) }
  claim if result is none {
    every change: JobChange { not is_left_from(directory, account, change) }
  }

  person = directory.person(account.holder)
  survived = person.job_changes
    .filter(change => change.old_job != person.job and change.date <= directory.as_of)
    .filter(change => account.granted.map(granted => granted < change.date) else true)
    .sorted_by(change => change.date)

  prove every change: JobChange {
    if has_survived(directory, account, change) { survived.has(change) }
  }

  for at, change in reverse survived {
    invariant every later in survived[at..] { not suits_old_job(directory, account, later) }

    then = compare(directory, account.holder, change.old_job, usage)
    prove is_share_of(then.holders, directory, account, change.old_job, :any_account)
    prove is_share_of(then.admins, directory, account, change.old_job, :admin_rights)
    if then.holders.is_usual() and not now.holders.is_usual() { return change }
    if account.is_admin and then.admins.is_usual() and not now.admins.is_usual() { return change }
  }

  // No old job explains the access, but its date may still say which one it was granted in.
  if account.granted is not none and now.holders.is_rare() { survived.first() } else { none }
}

fn sign_in_finding(account: Account, as_of: time.Date, usage: Usage) -> Finding? {
  match account.last_sign_in {
    :on(date) => {
      days = time.days_between(date, as_of)
      if days >= dormant_days { :dormant(days) } else { none }
    }
    :unused => :unused
    // A missing date says nothing if the tool reports none at all.
    :unknown => if usage.has_sign_ins { :no_sign_in_date } else { none }
  }
}
