// What makes an account unusual.
import time
import ./directory { Account, Directory, JobChange }
import ./earlier { LoneFinding }
import ./oddness {
  are_findings_of, has_survived, is_left_among_peers, is_left_among_rest, is_left_from, is_leftover,
  is_shared_with_teammate, is_share_of, is_true_of, mentions, rest_of_team, rest_with,
}
import ./peers { Comparison, Share, Usage, compare, compare_with, peers_not_from }

// An account that nobody has signed in to for a quarter is dormant.
pub const dormant_days = 90

// If a leftover shows only without the teammates who made the same move, `left_out` counts those.
pub type Finding =
  | removal_not_done
  | removal_unclear
  | only_disabled
  | holder_left
  | holder_unlisted
  | leftover(change: JobChange, left_out: Int)
  | rare(Share)
  | rare_admin(Share)
  | dormant(days: Int)
  | unused
  | no_sign_in_date
  | no_peers

// Returns an account's findings, with the most telling first. `usage` is that of its tool.
pub fn findings_for(directory: Directory, account: Account, usage: Usage) -> List<Finding> {
  proved require usage.describes(directory.accounts, account.tool)
  claim are_findings_of(result, directory, account)

  // This is part of the claim above, but the proof of `assess` in queue.stet needs it spelled out.
  claim every change: JobChange {
    if directory.is_employed(account.holder) and is_left_from(directory, account, change) {
      result.any(it => it is :leftover(_, _))
    }
  }

  // The harm: access that no teammate has is waved through as ordinary.
  claim if result.is_empty() { is_shared_with_teammate(directory, account) }

  var findings: List<Finding> = match directory.person(account.holder).standing {
    :employed => peer_findings(directory, account, usage)
    :left => [:holder_left]
    :unlisted => [:holder_unlisted]
  }

  if sign_in_finding(account, directory.as_of, usage) is some(finding) { findings.push(finding) }
  if removal_finding(directory, account) is some(finding) { [finding] + findings } else { findings }
}

pub fn lone_finding(findings: [Finding]) -> LoneFinding? {
  if findings.is_empty() { return none }
  if findings.all(it => it is :no_peers) { return :no_peers }
  if findings.all(it => it is :rare(_)) { :rare } else { none }
}

fn removal_finding(directory: Directory, account: Account) -> Finding? {
  if not directory.was_to_go(account) { return none }
  if account.link is some(:resembles(_)) { return :removal_unclear }
  if account.inactive_statuses.is_empty() { :removal_not_done } else { :only_disabled }
}

fn peer_findings(directory: Directory, account: Account, usage: Usage) -> List<Finding> {
  proved require usage.describes(directory.accounts, account.tool)
  proved require directory.is_employed(account.holder)
  claim every finding in result { is_true_of(finding, directory, account) }
  claim every finding: Finding {
    if finding is :leftover(_, _) | :rare(_) | :rare_admin(_) | :no_peers
        and is_true_of(finding, directory, account) {
      mentions(result, finding)
    }
  }

  now = compare(directory, account.holder, directory.person(account.holder).job, usage)
  var findings = List<Finding>()
  if leftover_finding(directory, account, usage, now) is some(finding) { findings.push(finding) }

  if now.holders.total == 0 {
    findings.push(:no_peers)
  } else if now.holders.is_rare() {
    findings.push(:rare(now.holders))
  } else if account.is_admin and now.admins.is_rare() {
    findings.push(:rare_admin(now.admins))
  }

  findings
}

// Looks for a move that this access has survived. `now` is how it compares in the present job.
fn leftover_finding(
  directory: Directory,
  account: Account,
  usage: Usage,
  now: Comparison,
) -> Finding? {
  proved require usage.describes(directory.accounts, account.tool)
  spec job = directory.person(account.holder).job
  proved require is_share_of(now.holders, directory, account, job, :any_account)
  proved require is_share_of(now.admins, directory, account, job, :admin_rights)
  claim if result is some(finding) {
    finding is :leftover(change, left_out) and is_leftover(directory, account, change, left_out)
  }

  claim if result is none {
    every change: JobChange { not is_left_from(directory, account, change) }
  }

  moves = survived_changes(directory, account).map(change => Move {
    change,
    then: compare(directory, account.holder, change.old_job, usage),
    now,
  })

  prove every move in moves {
    is_share_of(move.then.holders, directory, account, move.change.old_job, :any_account)
      and is_share_of(move.then.admins, directory, account, move.change.old_job, :admin_rights)
  }

  prove every move in moves {
    move.explains(account) == is_left_among_peers(directory, account, move.change)
  }

  if explaining_move(account, moves) is some(move) { return :leftover(move.change, 0) }

  // Teammates who made the same move may have kept the same access, so try again without them.
  apart = moves.map(move => move.without_fellows(directory, account, usage))
  prove every change: JobChange {
    if has_survived(directory, account, change) {
      any at, move in moves { move.change == change and apart[at].change == change }
    }
  }

  found = try explaining_move(account, apart)
  :leftover(found.change, now.holders.total - found.now.holders.total)
}

// Returns the holder's moves that the account has outlasted, with the earliest first.
fn survived_changes(directory: Directory, account: Account) -> List<JobChange> {
  claim every change: JobChange {
    result.has(change) == has_survived(directory, account, change)
  }

  person = directory.person(account.holder)
  person.job_changes
    .filter(change => change.old_job != person.job and change.date <= directory.as_of)
    .filter(change => account.granted.map(granted => granted < change.date) else true)
    .sorted_by(change => change.date)
}

// How an account compares in the job that its holder left, and in the present one.
data Move { change: JobChange, then: Comparison, now: Comparison }

fn Move.without_fellows(self, directory: Directory, account: Account, usage: Usage) -> Move {
  proved require usage.describes(directory.accounts, account.tool)
  proved require has_survived(directory, account, @change)
  proved require is_share_of(@then.holders, directory, account, @change.old_job, :any_account)
  proved require is_share_of(@then.admins, directory, account, @change.old_job, :admin_rights)
  claim result.change == @change
  claim result.now.holders.total == rest_of_team(directory, account.holder, @change.old_job).size
  claim result.explains(account) == is_left_among_rest(directory, account, @change)

  now = compare_with(peers_not_from(directory, account.holder, @change.old_job), usage)
  prove now.holders.count == rest_with(directory, account, @change.old_job, :any_account)
  prove now.admins.count == rest_with(directory, account, @change.old_job, :admin_rights)
  Move { ..self, now }
}

fn Move.suits_old_job(self, account: Account) -> Bool {
  (@then.holders.is_usual() and not @now.holders.is_usual())
    or (account.is_admin and @then.admins.is_usual() and not @now.admins.is_usual())
}

spec fn Move.explains(self, account: Account) -> Bool {
  @suits_old_job(account) or (account.granted is not none and @now.holders.is_rare())
}

fn explaining_move(account: Account, moves: [Move]) -> Move? {
  claim if result is some(move) { moves.has(move) and move.explains(account) }
  claim if result is none {
    every move in moves { not move.explains(account) }
  }

  if moves.last_where(it => it.suits_old_job(account)) is some(move) { return move }

  // No old job explains the access, but its date may still say which one it was granted in.
  if account.granted is none { none } else { moves.first_where(it => it.now.holders.is_rare()) }
}

fn sign_in_finding(account: Account, as_of: time.Date, usage: Usage) -> Finding? {
  match account.last_sign_in {
    :on(date) => {
      days = time.days_between(date, as_of)
      if days >= dormant_days { :dormant(days) } else { none }
    }
    :unused => :unused
    // A missing date says nothing if the tool reports none at all.
    :unknown => if usage.has_sign_ins { :no_sign_in_date } else { none }
  }
}
