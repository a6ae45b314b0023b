// Each of the earlier review's removals as a line of text, for the table and the downloads.
import fields
import time { Date }
import ../rules/directory { Directory }
import ../rules/earlier { Earlier }
import ../rules/outcome { Outcome, Removal, follow_removals, is_outcome_of, is_run_by }
import ../wording

// All but the outcome and the successor's standing are as they were in the earlier review.
pub data FollowUpLine {
  at: Size,
  tool: Text,
  login: Text,
  holder: Text,
  reviewer: Text,
  date: Date,
  outcome: Outcome,
  outcome_label: Text,
  successor: Text,
}

pub FollowUpLine is fields.Fields

// What an auditor relies on in a line.
spec fn FollowUpLine.is_faithful(self, directory: Directory, earlier: Earlier) -> Bool {
  @at < earlier.accounts.size
    and @tool == earlier.accounts[@at].tool
    and @login == wording.earlier_login(earlier.accounts[@at])
    and @holder == earlier.accounts[@at].holder
    and earlier.accounts[@at].verdict is some(verdict)
    and @reviewer == verdict.reviewer
    and @date == verdict.date
    and @outcome_label == @outcome.label
    and is_outcome_of(@outcome, directory, earlier, @at)
}

pub fn follow_up_lines(directory: Directory) -> List<FollowUpLine> {
  claim if directory.earlier is some(earlier) {
    every at: Size {
      result.map(line => line.at).count_of(at)
        == if at < earlier.accounts.size and earlier.accounts[at].is_removed() { 1 } else { 0 }
    }
  }

  claim every line in result {
    directory.earlier is some(earlier) and line.is_faithful(directory, earlier)
  }

  claim every later in 0..result.size {
    every sooner in 0..later {
      result[sooner].outcome == :still_open or result[later].outcome != :still_open
    }
  }

  // The harm: the auditor is told that an account has gone, though it's in this review.
  claim every line in result {
    if line.outcome_label == "Gone" {
      every account in directory.accounts { account.link != :matched(line.at) }
    }
  }

  earlier = directory.earlier else return []
  removals = follow_removals(directory, earlier)
  lines = removals.map(removal => line_for(directory, earlier, removal))
  prove lines.map(line => line.at) == removals.map(removal => removal.at)
  lines.sorted_by(line => (Int(line.outcome), line.tool, line.holder))
}

pub fn count_with(lines: [FollowUpLine], outcome: Outcome) -> Int {
  lines.count(line => line.outcome == outcome)
}

fn line_for(directory: Directory, earlier: Earlier, removal: Removal) -> FollowUpLine {
  claim result.at == removal.at
  claim if is_outcome_of(removal.outcome, directory, earlier, removal.at) {
    result.is_faithful(directory, earlier)
  }

  account = earlier.accounts[removal.at]
  verdict = account.verdict else panic("a removal is a verdict")
  FollowUpLine {
    at: removal.at,
    tool: account.tool,
    login: wording.earlier_login(account),
    holder: account.holder,
    reviewer: verdict.reviewer,
    date: verdict.date,
    outcome: removal.outcome,
    outcome_label: removal.outcome.label,
    successor: match verdict.choice {
      :removed(some(name)) => describe_successor(directory, account.tool, name, removal.outcome)
      else => ""
    },
  }
}

fn describe_successor(directory: Directory, tool: Str, name: Str, outcome: Outcome) -> Text {
  if outcome == :not_checked {
    "It isn't known whether {name} is a working administrator of {tool}."
  } else if is_run_by(directory, tool, name) {
    "{name} is now a working administrator of {tool}."
  } else {
    "{name} isn't a working administrator of {tool}."
  }
}
