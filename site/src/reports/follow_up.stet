// Each of the earlier review's removals as a line of text, for the table and the downloads.
import fields
import time { Date }
import ../rules/directory { Directory }
import ../rules/earlier { Earlier }
import ../rules/fate { Fate, Removal, follow_removals, is_run_by }
import ../wording

// All but the outcome and the successor's standing are as they were in the earlier review.
pub data FollowUpLine {
  at: Size,
  tool: Text,
  login: Text,
  holder: Text,
  reviewer: Text,
  date: Date,
  outcome: Text,
  successor: Text,
}

pub FollowUpLine is fields.Fields

pub fn follow_up_lines(directory: Directory) -> List<FollowUpLine> {
  earlier = directory.earlier else return []
  follow_removals(directory, earlier)
    .sorted_by(it => (Int(it.fate), earlier.accounts[it.at].tool, earlier.accounts[it.at].holder))
    .map(removal => line_for(directory, earlier, removal))
}

pub fn count_with(lines: [FollowUpLine], fate: Fate) -> Int {
  lines.count(line => line.outcome == fate.label)
}

fn line_for(directory: Directory, earlier: Earlier, removal: Removal) -> FollowUpLine {
  account = earlier.accounts[removal.at]
  verdict = account.verdict else panic("a removal is a verdict")
  FollowUpLine {
    at: removal.at,
    tool: account.tool,
    login: wording.earlier_login(account),
    holder: account.holder,
    reviewer: verdict.reviewer,
    date: verdict.date,
    outcome: removal.fate.label,
    successor: match verdict.choice {
      :removed(some(name)) => describe_successor(directory, account.tool, name, removal.fate)
      else => ""
    },
  }
}

fn describe_successor(directory: Directory, tool: Str, name: Str, fate: Fate) -> Text {
  if fate == :not_checked {
    "It isn't known whether {name} is a working administrator of {tool}."
  } else if is_run_by(directory, tool, name) {
    "{name} is now a working administrator of {tool}."
  } else {
    "{name} isn't a working administrator of {tool}."
  }
}
