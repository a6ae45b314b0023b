// What became of each account that the earlier review removed.
import ../reading/roster { alias }
import ../reading/spelling { spelling_key }
import ./directory { Directory }
import ./earlier { Earlier }
import ./matching { Lookalikes, identify, identify_earlier }
import ./succession { is_working_admin }

// The page calls this a removal's outcome, and lists them in this order.
pub table Fate | label: Str {
  still_open   | "Still open"
  disabled     | "Disabled"
  unclear      | "Unclear"
  not_checked  | "Not checked"
  gone         | "Gone"
}

// `at` is a position in the earlier review's accounts.
pub data Removal { at: Size, fate: Fate }

// `earlier` is the review that the directory's accounts are linked to.
pub fn follow_removals(directory: Directory, earlier: Earlier) -> List<Removal> {
  survey = Survey(directory)
  var removals = List<Removal>()
  for at, account in earlier.accounts {
    if account.is_removed() {
      removals.push(Removal { at, fate: survey.fate_of(earlier, at) })
    }
  }

  removals
}

// This review's accounts. `matches` says, for a position in the earlier review, if its match works.
data Survey {
  matches: Map<Size, Bool> = Map(),
  unmatched: Lookalikes = Lookalikes {},
  tools: Set<Text> = Set(),
}

fn Survey.new(directory: Directory) -> Survey {
  var survey = Survey {}
  for at, account in directory.accounts {
    survey.tools.add(spelling_key(account.tool))
    if account.link is some(:matched(found)) {
      survey.matches[found] = account.inactive_statuses.is_empty()
    } else {
      survey.unmatched.add(identify(directory, account), at)
    }
  }

  survey
}

fn Survey.fate_of(self, earlier: Earlier, at: Size) -> Fate {
  if @matches.get(at) is some(is_working) {
    return if is_working { :still_open } else { :disabled }
  }

  identity = identify_earlier(earlier.accounts[at])
  if @unmatched.find(identity) is not none { return :unclear }
  if @tools.has(identity.tool) { :gone } else { :not_checked }
}

// Whether a colleague of this name is a working administrator of the tool.
pub fn is_run_by(directory: Directory, tool: Str, name: Str) -> Bool {
  directory.accounts.any(
    account => is_working_admin(directory, account, account.tool)
      and spelling_key(account.tool) == spelling_key(tool)
      and alias(directory.person(account.holder).name) == alias(name)
  )
}
