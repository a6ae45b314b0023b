// Comparing a person with the others in a job.
import ./directory { Account, Directory, PersonId }
import ./oddness { rest_of_team }

// Returns everyone else who does `job` today. That may be the person's own job, or an earlier one.
pub fn peers(directory: Directory, person: PersonId, job: Str) -> List<PersonId> {
  claim every other: PersonId {
    result.has(other)
      == (other != person
        and directory.is_employed(other)
        and directory.person(other).job == job
        and job != "")
  }

  // Nobody is counted twice.
  claim every at in 1..result.size { result[at - 1] < result[at] }

  var found = List<PersonId>()

  // People whose job isn't known have nothing in common.
  if job.is_empty() { return found }
  for at, other in directory.people {
    id = PersonId(at)
    if id != person and other.standing == :employed and other.job == job { found.push(id) }
  }

  found
}

// How many of some peers have a thing. With no peers, it's neither usual nor rare.
pub data Share { count: Size, total: Size }

pub fn Share.is_usual(self) -> Bool { @total > 0 and @count * 2 >= @total }
pub fn Share.is_rare(self) -> Bool { @total > 0 and @count * 3 <= @total }

// Who has one tool.
pub data Usage {
  holders: Set<PersonId> = Set(),
  admins: Set<PersonId> = Set(),
  has_sign_ins: Bool = false,
}

// Two things can be odd about an account: having the tool at all, and administering it.
pub type Access = any_account | admin_rights

pub spec fn has_access(accounts: [Account], person: PersonId, tool: Str, access: Access) -> Bool {
  any account in accounts {
    account.holder == person
      and account.tool == tool
      and (access == :any_account or account.is_admin)
  }
}

pub spec fn reports_sign_ins(accounts: [Account], tool: Str) -> Bool {
  any account in accounts { account.tool == tool and account.last_sign_in != :unknown }
}

pub spec fn Usage.describes(self, accounts: [Account], tool: Str) -> Bool {
  @has_sign_ins == reports_sign_ins(accounts, tool) and every person: PersonId {
    @holders.has(person) == has_access(accounts, person, tool, :any_account)
      and @admins.has(person) == has_access(accounts, person, tool, :admin_rights)
  }
}

pub fn usage_by_tool(directory: Directory) -> Map<Text, Usage> {
  claim every account in directory.accounts { result.has(account.tool) }
  claim every tool, _ in result {
    any account in directory.accounts { account.tool == tool }
  }

  claim every tool, usage in result { usage.describes(directory.accounts, tool) }

  var tools = Map<Text, Usage>()
  for at, account in directory.accounts {
    invariant every seen in directory.accounts[..at] { tools.has(seen.tool) }
    invariant every tool, so_far in tools { so_far.describes(directory.accounts[..at], tool) }

    edit usage = tools.get_or_insert(account.tool, Usage {})
    usage.holders.add(account.holder)
    if account.is_admin { usage.admins.add(account.holder) }
    if account.last_sign_in != :unknown { usage.has_sign_ins = true }
  }

  tools
}

// How many of a person's peers have a tool, and how many administer it.
pub data Comparison { holders: Share, admins: Share }

pub fn compare(directory: Directory, person: PersonId, job: Str, usage: Usage) -> Comparison {
  // A person's own access never helps to make it look normal.
  spec others = peers(directory, person, job)
  claim result.holders.total == others.size and result.admins.total == others.size
  claim result.holders.count == others.count(other => other != person and usage.holders.has(other))
  claim result.admins.count == others.count(other => other != person and usage.admins.has(other))

  compare_with(peers(directory, person, job), usage)
}

// Returns a person's peers, less those who have come from this job.
pub fn peers_not_from(directory: Directory, person: PersonId, old_job: Str) -> List<PersonId> {
  claim result == rest_of_team(directory, person, old_job)

  peers(directory, person, directory.person(person).job).filter(peer => {
    changes = directory.person(peer).job_changes
    not changes.any(change => change.old_job == old_job and change.date <= directory.as_of)
  })
}

pub fn compare_with(group: [PersonId], usage: Usage) -> Comparison {
  Comparison {
    holders: Share { count: group.count(peer => usage.holders.has(peer)), total: group.size },
    admins: Share { count: group.count(peer => usage.admins.has(peer)), total: group.size },
  }
}
