// What's kept of an earlier review. It has no place for that review's own earlier one, so saved
// files don't grow from quarter to quarter.
import json { Json }
import time { Date }

// People are given by name, since their positions mean nothing in another review.
pub type EarlierChoice = kept | kept_in_batch | kept_again | removed(successor: Text?)

pub data EarlierVerdict { choice: EarlierChoice, reviewer: Text, date: Date, note: Text = "" }

// An account can be kept again if all that's odd about it is "No peers", or "Peers lack it".
pub type LoneFinding = no_peers | rare

// What has to be unchanged for that, besides its holder's name.
pub data Exception { finding: LoneFinding, job: Text, role: Text }

pub data EarlierAccount {
  tool: Text,
  login: Text,
  qualifier: Text? = none,
  holder: Text,
  verdict: EarlierVerdict? = none,
  exception: Exception? = none,
}

pub fn EarlierAccount.is_removed(self) -> Bool { @verdict?.choice is some(:removed(_)) }

// The browser has to find room for thousands of these, beside a review and its lists.
EarlierVerdict is Json {
  omits_defaults = true
  choice as "c"
  reviewer as "r"
  date as "d"
  note as "n"
}

EarlierAccount is Json {
  tool as "t"
  login as "l"
  qualifier as "q"
  holder as "h"
  verdict as "v"
  exception as "e"
}

Exception is Json {
  finding as "f"
  job as "j"
  role as "r"
}

pub data Earlier { as_of: Date, lead: Text, signed: Date, accounts: List<EarlierAccount> }

// Whether lists that were exported on this day can follow it up.
pub fn Earlier.precedes(self, export_date: Date) -> Bool { @as_of < export_date }
