// Comparing a person with the others in a job.
import ./directory { Directory, PersonId }

// Returns everyone else who does `job` today. That may be the person's own job, or an earlier one.
pub fn peers(directory: Directory, person: PersonId, job: Str) -> List<PersonId> {
  claim not result.has(person)
  claim every other: PersonId {
    result.has(other)
      == (other != person
        and directory.is_employed(other)
        and directory.person(other).job == job
        and job != "")
  }

  // Nobody is counted twice.
  claim every at in 1..result.size { result[at - 1] < result[at] }

  var found = List<PersonId>()

  // People whose job isn't known have nothing in common.
  if job.is_empty() { return found }
  for at, other in directory.people {
    id = PersonId(at)
    if id != person and other.standing == :employed and other.job == job { found.push(id) }
  }

  found
}

// How many of some peers have a thing. With no peers, it's neither usual nor rare.
pub data Share { count: Size, total: Size }

pub fn Share.is_usual(self) -> Bool { @total > 0 and @count * 2 >= @total }
pub fn Share.is_rare(self) -> Bool { @total > 0 and @count * 3 <= @total }

// Who has one tool.
pub data Usage {
  holders: Set<PersonId> = Set(),
  admins: Set<PersonId> = Set(),
  has_sign_ins: Bool = false,
}

pub fn usage_by_tool(directory: Directory) -> Map<Text, Usage> {
  var tools = Map<Text, Usage>()
  for account in directory.accounts {
    edit usage = tools.get_or_insert(account.tool, Usage {})
    usage.holders.add(account.holder)
    if account.is_admin { usage.admins.add(account.holder) }
    if account.last_sign_in != :unknown { usage.has_sign_ins = true }
  }

  tools
}

// How many of a person's peers have a tool, and how many administer it.
pub data Comparison { holders: Share, admins: Share }

pub fn compare(directory: Directory, person: PersonId, job: Str, usage: Usage) -> Comparison {
  // A person's own access never helps to make it look normal.
  spec others = peers(directory, person, job)
  claim result.holders.total == others.size and result.admins.total == others.size
  claim result.holders.count == others.count(other => other != person and usage.holders.has(other))
  claim result.admins.count == others.count(other => other != person and usage.admins.has(other))

  group = peers(directory, person, job)
  Comparison {
    holders: Share { count: group.count(peer => usage.holders.has(peer)), total: group.size },
    admins: Share { count: group.count(peer => usage.admins.has(peer)), total: group.size },
  }
}
