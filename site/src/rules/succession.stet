// Who will run each tool once the removals have been carried out. Throughout, `entries` has an
// entry for each of the directory's accounts.
import ./directory { Account, AccountId, Directory, PersonId }
import ./entry { Entry }

// A leaver, a robot or a suspended account doesn't count, since none can be asked to run a tool.
pub fn is_working_admin(directory: Directory, account: Account, tool: Str) -> Bool {
  account.tool == tool
    and account.is_admin
    and account.inactive_statuses.is_empty()
    and directory.is_employed(account.holder)
}

// Whether this is an administrator's account, without which nobody on the staff would run its tool.
pub fn is_last_admin(directory: Directory, entries: [Entry], id: AccountId) -> Bool {
  require directory.has(id) and entries.size == directory.accounts.size
  spec is_covered = any at, other in directory.accounts {
    at != Int(id)
      and other.tool == directory.account(id).tool
      and other.is_admin
      and other.inactive_statuses.is_empty()
      and directory.person(other.holder).standing == :employed
      and not entries[at].is_removed()
  }

  claim result == (directory.account(id).is_admin and not is_covered)

  directory.account(id).is_admin and remaining_admins(directory, entries, id).is_empty()
}

// Returns the accounts that would still run this one's tool if it were removed.
pub fn remaining_admins(directory: Directory, entries: [Entry], id: AccountId) -> List<AccountId> {
  require directory.has(id) and entries.size == directory.accounts.size
  claim every other: AccountId {
    result.has(other)
      == (other != id
        and directory.has(other)
        and is_working_admin(directory, directory.account(other), directory.account(id).tool)
        and not entries[Int(other)].is_removed())
  }

  claim every at in 1..result.size { result[at - 1] < result[at] }

  var found = List<AccountId>()
  for at, other in directory.accounts {
    if at == Int(id) or entries[at].is_removed() { continue }
    if is_working_admin(directory, other, directory.account(id).tool) { found.push(AccountId(at)) }
  }

  found
}

pub fn is_losing(directory: Directory, entries: [Entry], person: PersonId, tool: Str) -> Bool {
  for at, account in directory.accounts {
    if account.holder == person and account.tool == tool and entries[at].is_removed() {
      return true
    }
  }

  false
}

pub fn is_inheriting(directory: Directory, entries: [Entry], person: PersonId, tool: Str) -> Bool {
  for at, account in directory.accounts {
    if account.tool == tool and entries[at].successor() == person { return true }
  }

  false
}
