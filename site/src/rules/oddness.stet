// What each finding means, in terms of the lists alone. Only claims use these. They repeat the
// thresholds on purpose, so that a slip in the code's can't change both.
import time
import ./directory { Account, Directory, JobChange, PersonId }
import ./earlier { LoneFinding }
import ./findings { Finding }
import ./peers { Access, Share, has_access, peers, reports_sign_ins }

spec fn peer_count(directory: Directory, account: Account, job: Str) -> Int {
  peers(directory, account.holder, job).size
}

spec fn peers_with(directory: Directory, account: Account, job: Str, access: Access) -> Int {
  peers(directory, account.holder, job)
    .count(peer => has_access(directory.accounts, peer, account.tool, access))
}

pub spec fn is_share_of(
  share: Share,
  directory: Directory,
  account: Account,
  job: Str,
  access: Access,
) -> Bool {
  share.total == peer_count(directory, account, job)
    and share.count == peers_with(directory, account, job, access)
}

// At most a third of the holder's peers have it.
pub spec fn is_rare(directory: Directory, account: Account, access: Access) -> Bool {
  job = directory.person(account.holder).job
  total = peer_count(directory, account, job)
  total > 0 and 3 * peers_with(directory, account, job, access) <= total
}

// At least half of the others in this job have it.
spec fn is_usual(directory: Directory, account: Account, job: Str, access: Access) -> Bool {
  total = peer_count(directory, account, job)
  total > 0 and 2 * peers_with(directory, account, job, access) >= total
}

spec fn suits_only(directory: Directory, account: Account, old_job: Str, access: Access) -> Bool {
  is_usual(directory, account, old_job, access)
    and not is_usual(directory, account, directory.person(account.holder).job, access)
}

// The holder has made this move, and the account isn't known to have been granted since.
pub spec fn has_survived(directory: Directory, account: Account, change: JobChange) -> Bool {
  holder = directory.person(account.holder)
  holder.job_changes.has(change)
    and change.old_job != holder.job
    and change.date <= directory.as_of
    and if account.granted is some(granted) { granted < change.date }
}

spec fn suits_old_job(directory: Directory, account: Account, change: JobChange) -> Bool {
  suits_only(directory, account, change.old_job, :any_account)
    or (account.is_admin and suits_only(directory, account, change.old_job, :admin_rights))
}

pub spec fn is_left_among_peers(directory: Directory, account: Account, change: JobChange) -> Bool {
  has_survived(directory, account, change)
    and (suits_old_job(directory, account, change)
      or (account.granted is not none and is_rare(directory, account, :any_account)))
}

spec fn has_come_from(directory: Directory, person: PersonId, job: Str) -> Bool {
  any change in directory.person(person).job_changes {
    change.old_job == job and change.date <= directory.as_of
  }
}

// The "rest" are the holder's peers, less those who came from this old job too.
pub spec fn rest_of_team(directory: Directory, person: PersonId, old_job: Str) -> [PersonId] {
  peers(directory, person, directory.person(person).job)
    .filter(peer => not has_come_from(directory, peer, old_job))
}

pub spec fn rest_with(directory: Directory, account: Account, old_job: Str, access: Access) -> Int {
  rest_of_team(directory, account.holder, old_job)
    .count(peer => has_access(directory.accounts, peer, account.tool, access))
}

// The same rule again, with the rest in place of all the peers.
pub spec fn is_left_among_rest(directory: Directory, account: Account, change: JobChange) -> Bool {
  total = rest_of_team(directory, account.holder, change.old_job).size
  holders = rest_with(directory, account, change.old_job, :any_account)
  admins = rest_with(directory, account, change.old_job, :admin_rights)
  tool_suits = is_usual(directory, account, change.old_job, :any_account)
    and (total == 0 or 2 * holders < total)
  rights_suit = account.is_admin
    and is_usual(directory, account, change.old_job, :admin_rights)
    and (total == 0 or 2 * admins < total)
  is_old_and_rare = account.granted is not none and total > 0 and 3 * holders <= total
  has_survived(directory, account, change) and (tool_suits or rights_suit or is_old_and_rare)
}

pub spec fn is_left_from(directory: Directory, account: Account, change: JobChange) -> Bool {
  is_left_among_peers(directory, account, change) or is_left_among_rest(directory, account, change)
}

// It's from that job once this many teammates are left out: none, or all of the fellow movers.
pub spec fn is_leftover(
  directory: Directory,
  account: Account,
  change: JobChange,
  left_out: Int,
) -> Bool {
  movers = peer_count(directory, account, directory.person(account.holder).job)
    - rest_of_team(directory, account.holder, change.old_job).size
  (left_out == 0 and is_left_among_peers(directory, account, change))
    or (left_out == movers and is_left_among_rest(directory, account, change))
}

spec fn has_removed_match(directory: Directory, account: Account) -> Bool {
  account.link is some(:matched(at))
    and directory.earlier is some(earlier)
    and at < earlier.accounts.size
    and earlier.accounts[at].verdict is some(verdict)
    and verdict.choice is :removed(_)
}

// What the queue has to lead with.
pub spec fn is_misplaced(directory: Directory, account: Account) -> Bool {
  holder = directory.person(account.holder)
  holder.standing != :employed
    or is_true_of(:removal_not_done, directory, account)
    or is_true_of(:removal_unclear, directory, account)
    or is_rare(directory, account, :any_account)
    or any change in holder.job_changes { is_left_from(directory, account, change) }
}

pub spec fn is_true_of(finding: Finding, directory: Directory, account: Account) -> Bool {
  holder = directory.person(account.holder)
  is_staff = holder.standing == :employed
  match finding {
    :removal_not_done =>
      has_removed_match(directory, account) and account.inactive_statuses.is_empty()
    :only_disabled =>
      has_removed_match(directory, account) and not account.inactive_statuses.is_empty()
    :removal_unclear => account.link is some(:resembles(_))
    :holder_left => holder.standing == :left
    :holder_unlisted => holder.standing == :unlisted
    :leftover(change, left_out) => is_staff and is_leftover(directory, account, change, left_out)
    :rare(share) => is_staff
      and is_rare(directory, account, :any_account)
      and is_share_of(share, directory, account, holder.job, :any_account)
    :rare_admin(share) => is_staff
      and account.is_admin
      and is_rare(directory, account, :admin_rights)
      and not is_rare(directory, account, :any_account)
      and is_share_of(share, directory, account, holder.job, :admin_rights)
    :no_peers => is_staff and peer_count(directory, account, holder.job) == 0
    :dormant(days) => account.last_sign_in is :on(date)
      and days == time.days_between(date, directory.as_of)
      and days >= 90
    :unused => account.last_sign_in == :unused
    :no_sign_in_date =>
      account.last_sign_in == :unknown and reports_sign_ins(directory.accounts, account.tool)
  }
}

// Of several old jobs, it's enough to name one.
pub spec fn mentions(findings: [Finding], finding: Finding) -> Bool {
  if finding is :leftover(_, _) {
    findings.any(it => it is :leftover(_, _))
  } else {
    findings.has(finding)
  }
}

// All that's found is true, and all that's true is found.
pub spec fn are_findings_of(findings: [Finding], directory: Directory, account: Account) -> Bool {
  (every finding in findings { is_true_of(finding, directory, account) })
    and every finding: Finding {
      if is_true_of(finding, directory, account) { mentions(findings, finding) }
    }
}

// The accounts that the review won't keep unseen are just those with one of these three findings.
pub proof fn a_finding_says_so(directory: Directory, account: Account) {
  require Int(account.holder) < directory.people.size
  claim directory.was_to_go(account)
    == (is_true_of(:removal_not_done, directory, account)
      or is_true_of(:removal_unclear, directory, account)
      or is_true_of(:only_disabled, directory, account))
}

spec fn is_of_kind(finding: Finding, kind: LoneFinding) -> Bool {
  match kind {
    :no_peers => finding is :no_peers
    :rare => finding is :rare(_)
  }
}

// This finding is true of the account, and no other is.
pub spec fn has_only(kind: LoneFinding, directory: Directory, account: Account) -> Bool {
  (any finding: Finding { is_true_of(finding, directory, account) }) and every finding: Finding {
    if is_true_of(finding, directory, account) { is_of_kind(finding, kind) }
  }
}

// Someone else on the current staff does the holder's job, and has the tool too.
pub spec fn is_shared_with_teammate(directory: Directory, account: Account) -> Bool {
  directory.is_employed(account.holder) and any other in directory.accounts {
    other.tool == account.tool
      and other.holder != account.holder
      and directory.is_employed(other.holder)
      and directory.person(other.holder).job == directory.person(account.holder).job
  }
}
