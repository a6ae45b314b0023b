// Working out which of an earlier review's accounts each of this one's is.
import ../reading/roster { alias }
import ../reading/spelling { spelling_key }
import ./directory { Account, Directory, Link }
import ./earlier { Earlier, EarlierAccount }

// What an account is known by, however each quarter's lists spell it.
pub data Identity { tool: Text, login: Text, name: Text }

pub fn Identity.handle(self) -> (Text, Text) { (@tool, @login) }

pub fn identify(directory: Directory, account: Account) -> Identity {
  Identity {
    tool: spelling_key(account.tool),
    login: spelling_key(account.login),
    name: alias(directory.person(account.holder).name),
  }
}

pub fn identify_earlier(account: EarlierAccount) -> Identity {
  Identity {
    tool: spelling_key(account.tool),
    login: spelling_key(account.login),
    name: alias(account.holder),
  }
}

// Returns the directory with the earlier review in it, and its accounts linked to that one's.
pub fn with_earlier(directory: Directory, earlier: Earlier) -> Directory {
  then = earlier.accounts.map(identify_earlier)
  now = directory.accounts.map(account => identify(directory, account))
  matches = find_matches(then, now)
  accounts = List.filled_by(now.size, at => Account {
    ..directory.accounts[at],
    link: matches[at].map(found => Link.matched(found)),
  })

  Directory { ..directory, accounts, earlier }
}

// Returns the position in `then` of the match for each of `now`.
fn find_matches(then: [Identity], now: [Identity]) -> List<Size?> {
  handles_then = sole_positions(then.map(it => it.handle()))
  handles_now = sole_positions(now.map(it => it.handle()))
  (sole_then, sole_now) = (sole_positions(then), sole_positions(now))
  now.map(it => if handles_now.has(it.handle()) and handles_then.get(it.handle()) is some(at) {
    some(at)
  } else if sole_now.has(it) {
    sole_then.get(it)
  } else {
    none
  })
}

// Returns the position of each key that's there just once.
fn sole_positions<K: Key + Copy + Owned>(keys: [K]) -> Map<K, Size> {
  var positions = Map<K, Size>(), seen = Set<K>()
  for at, key in keys {
    if seen.add(key) { positions[key] = at } else { positions.swap_remove(key) }
  }

  positions
}
