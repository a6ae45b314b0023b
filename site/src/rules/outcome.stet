// What became of each account that the earlier review removed.
import ../reading/spelling { alias, spelling_key }
import ./directory { Account, Directory }
import ./earlier { Earlier }
import ./matching { Identity, find_lookalikes, identify, identify_earlier, is_like }
import ./succession { is_working_admin }

// The page lists removals in this order.
pub table Outcome | label: Str {
  still_open      | "Still open"
  disabled        | "Disabled"
  unclear         | "Unclear"
  not_checked     | "Not checked"
  gone            | "Gone"
}

// `at` is a position in the earlier review's accounts.
pub data Removal { at: Size, outcome: Outcome }

// README.md's table, for the removal at this position.
pub spec fn is_outcome_of(
  outcome: Outcome,
  directory: Directory,
  earlier: Earlier,
  at: Size,
) -> Bool {
  removed = identify_earlier(earlier.accounts[at])
  has_match = any account in directory.accounts { account.link == :matched(at) }
  has_lookalike = any account in directory.accounts {
    account.link is not some(:matched(_)) and is_like(identify(directory, account), removed)
  }

  has_tool = any account in directory.accounts { spelling_key(account.tool) == removed.tool }
  match outcome {
    :still_open => any account in directory.accounts {
      account.link == :matched(at) and account.inactive_statuses.is_empty()
    }
    :disabled => any account in directory.accounts {
      account.link == :matched(at) and not account.inactive_statuses.is_empty()
    }
    :unclear => not has_match and has_lookalike
    :not_checked => not has_match and not has_tool
    :gone => not has_match and not has_lookalike and has_tool
  }
}

// `earlier` is the review that the directory's accounts are linked to.
pub fn follow_removals(directory: Directory, earlier: Earlier) -> List<Removal> {
  claim every at: Size {
    result.map(removal => removal.at).count_of(at)
      == if at < earlier.accounts.size and earlier.accounts[at].is_removed() { 1 } else { 0 }
  }

  claim every it in result {
    it.at < earlier.accounts.size and is_outcome_of(it.outcome, directory, earlier, it.at)
  }

  then = earlier.accounts.map(identify_earlier)
  lookalikes =
    find_lookalikes(directory.accounts.map(it => identify_unmatched(directory, it)), then)
  matches = matches_by_position(directory.accounts)
  tools = Set.of(directory.accounts.map(account => spelling_key(account.tool)))
  var removals = List<Removal>()
  for at, account in earlier.accounts {
    if not account.is_removed() { continue }
    outcome: Outcome = if matches.get(at) is some(found) {
      if directory.accounts[found].inactive_statuses.is_empty() { :still_open } else { :disabled }
    } else if lookalikes[at] is not none {
      :unclear
    } else if tools.has(then[at].tool) {
      :gone
    } else {
      :not_checked
    }

    removals.push(Removal { at, outcome })
  }

  removals
}

fn identify_unmatched(directory: Directory, account: Account) -> Identity? {
  if account.link is some(:matched(_)) { none } else { identify(directory, account) }
}

// Returns the position of each account that has a match, under the position of that match.
fn matches_by_position(accounts: [Account]) -> Map<Size, Size> {
  claim every then, now in result { now < accounts.size and accounts[now].link == :matched(then) }
  claim every account in accounts {
    if account.link is some(:matched(then)) { result.has(then) }
  }

  var matches = Map<Size, Size>()
  for now, account in accounts {
    if account.link is some(:matched(then)) { matches[then] = now }
  }

  matches
}

// Whether a colleague of this name is a working administrator of the tool.
pub fn is_run_by(directory: Directory, tool: Str, name: Str) -> Bool {
  directory.accounts.any(
    account => is_working_admin(directory, account, account.tool)
      and spelling_key(account.tool) == spelling_key(tool)
      and alias(directory.person(account.holder).name) == alias(name)
  )
}
