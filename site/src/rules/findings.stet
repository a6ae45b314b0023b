// What makes an account unusual.
import time
import ./directory { Account, Directory, JobChange }
import ./oddness {
  are_findings_of, is_left_from, is_leftover, is_rare, is_shared_with_teammate, is_share_of,
  is_true_of, mentions,
}
import ./peers { Comparison, Share, Usage, compare, compare_with, peers_not_from }

// An account that nobody has signed in to for a quarter is dormant.
pub const dormant_days = 90

// If a leftover shows only without the teammates who made the same move, `left_out` counts those.
pub type Finding =
  | holder_left
  | holder_unlisted
  | leftover(change: JobChange, left_out: Int)
  | rare(Share)
  | rare_admin(Share)
  | dormant(days: Int)
  | unused
  | no_sign_in_date
  | no_peers

// Returns an account's findings, with the most telling first. `usage` is that of its tool.
pub fn findings_for(directory: Directory, account: Account, usage: Usage) -> List<Finding> {
  proved require usage.describes(directory.accounts, account.tool)
  claim are_findings_of(result, directory, account)
  claim if directory.is_employed(account.holder) and is_rare(directory, account, :any_account) {
    result.any(it => it is :rare(_))
  }

  // The harm: access that no teammate has is waved through as ordinary.
  claim if result.is_empty() { is_shared_with_teammate(directory, account) }

  var findings: List<Finding> = match directory.person(account.holder).standing {
    :employed => peer_findings(directory, account, usage)
    :left => [:holder_left]
    :unlisted => [:holder_unlisted]
  }

  if sign_in_finding(account, directory.as_of, usage) is some(finding) { findings.push(finding) }
  findings
}

fn peer_findings(directory: Directory, account: Account, usage: Usage) -> List<Finding> {
  proved require usage.describes(directory.accounts, account.tool)
  proved require directory.is_employed(account.holder)
  claim every finding in result { is_true_of(finding, directory, account) }
  claim every finding: Finding {
    if finding is :leftover(_, _) | :rare(_) | :rare_admin(_) | :no_peers
        and is_true_of(finding, directory, account) {
      mentions(result, finding)
    }
  }

  now = compare(directory, account.holder, directory.person(account.holder).job, usage)
  var findings = List<Finding>()
  if leftover_finding(directory, account, usage, now) is some(finding) { findings.push(finding) }

  if now.holders.total == 0 {
    findings.push(:no_peers)
  } else if now.holders.is_rare() {
    findings.push(:rare(now.holders))
  } else if account.is_admin and now.admins.is_rare() {
    findings.push(:rare_admin(now.admins))
  }

  findings
}

// Looks for a move that this access has survived. `now` is how it compares in the present job.
fn leftover_finding(
  directory: Directory,
  account: Account,
  usage: Usage,
  now: Comparison,
) -> Finding? {
  proved require usage.describes(directory.accounts, account.tool)
  spec job = directory.person(account.holder).job
  proved require is_share_of(now.holders, directory, account, job, :any_account)
  proved require is_share_of(now.admins, directory, account, job, :admin_rights)
  claim if result is some(finding) {
    finding is :leftover(change, left_out) and is_leftover(directory, account, change, left_out)
  }

  claim if result is none {
    every change: JobChange { not is_left_from(directory, account, change) }
  }

  person = directory.person(account.holder)
  moves = person.job_changes
    .filter(change => change.old_job != person.job and change.date <= directory.as_of)
    .filter(change => account.granted.map(granted => granted < change.date) else true)
    .sorted_by(change => change.date)
    .map(change => Move {
      change,
      then: compare(directory, account.holder, change.old_job, usage),
      now,
    })

  if explaining_move(account, moves) is some(move) { return :leftover(move.change, 0) }

  // Teammates who made the same move may have kept the same access, so try again without them.
  apart = moves.map(move => Move {
    ..move,
    now: compare_with(peers_not_from(directory, account.holder, move.change.old_job), usage),
  })

  found = try explaining_move(account, apart)
  :leftover(found.change, now.holders.total - found.now.holders.total)
}

// How an account compares in the job that its holder left, and in the present one.
data Move { change: JobChange, then: Comparison, now: Comparison }

// `moves` are those that the account has survived, with the earliest first.
fn explaining_move(account: Account, moves: [Move]) -> Move? {
  for move in reverse moves {
    (then, now) = (move.then, move.now)
    if then.holders.is_usual() and not now.holders.is_usual() { return move }
    if account.is_admin and then.admins.is_usual() and not now.admins.is_usual() { return move }
  }

  // No old job explains the access, but its date may still say which one it was granted in.
  if account.granted is none { none } else { moves.first_where(move => move.now.holders.is_rare()) }
}

fn sign_in_finding(account: Account, as_of: time.Date, usage: Usage) -> Finding? {
  match account.last_sign_in {
    :on(date) => {
      days = time.days_between(date, as_of)
      if days >= dormant_days { :dormant(days) } else { none }
    }
    :unused => :unused
    // A missing date says nothing if the tool reports none at all.
    :unknown => if usage.has_sign_ins { :no_sign_in_date } else { none }
  }
}
