// Working out which of an earlier review's accounts each of this one's is.
import ../reading/roster { alias }
import ../reading/spelling { spelling_key }
import ./directory { Account, Directory, Link }
import ./earlier { Earlier, EarlierAccount }

// What an account is known by, however each quarter's lists spell it.
pub data Identity { tool: Text, login: Text, name: Text }

pub fn Identity.handle(self) -> (Text, Text) { (@tool, @login) }

pub fn identify(directory: Directory, account: Account) -> Identity {
  Identity {
    tool: spelling_key(account.tool),
    login: spelling_key(account.login),
    name: alias(directory.person(account.holder).name),
  }
}

pub fn identify_earlier(account: EarlierAccount) -> Identity {
  Identity {
    tool: spelling_key(account.tool),
    login: spelling_key(account.login),
    name: alias(account.holder),
  }
}

// Returns the directory with the earlier review in it, and its accounts linked to that one's.
pub fn with_earlier(directory: Directory, earlier: Earlier) -> Directory {
  then = earlier.accounts.map(identify_earlier)
  now = directory.accounts.map(account => identify(directory, account))
  matches = find_matches(then, now)
  matched = Set.of(matches.filter_map(found => found))
  var removals = Lookalikes {}
  for at, account in earlier.accounts {
    if account.is_removed() and not matched.has(at) { removals.add(then[at], at) }
  }

  accounts = List.filled_by(now.size, at => Account {
    ..directory.accounts[at],
    link: if matches[at] is some(found) {
      Link.matched(found)
    } else {
      removals.find(now[at]).map(found => Link.resembles(found))
    },
  })

  Directory { ..directory, accounts, earlier }
}

// The positions of some accounts, to be found by their tool and either their login or their name.
pub data Lookalikes {
  by_login: Map<(Text, Text), Size> = Map(),
  by_name: Map<(Text, Text), Size> = Map(),
}

pub fn Lookalikes.add(edit self, identity: Identity, at: Size) {
  @by_login[identity.handle()] = at
  @by_name[(identity.tool, identity.name)] = at
}

pub fn Lookalikes.find(self, identity: Identity) -> Size? {
  @by_login.get(identity.handle()) else @by_name.get((identity.tool, identity.name))
}

// Returns the position in `then` of the match for each of `now`.
fn find_matches(then: [Identity], now: [Identity]) -> List<Size?> {
  handles_then = sole_positions(then.map(it => it.handle()))
  handles_now = sole_positions(now.map(it => it.handle()))
  (sole_then, sole_now) = (sole_positions(then), sole_positions(now))
  now.map(it => if handles_now.has(it.handle()) and handles_then.get(it.handle()) is some(at) {
    some(at)
  } else if sole_now.has(it) {
    sole_then.get(it)
  } else {
    none
  })
}

// Returns the position of each key that's there just once.
fn sole_positions<K: Key + Copy + Owned>(keys: [K]) -> Map<K, Size> {
  var positions = Map<K, Size>(), seen = Set<K>()
  for at, key in keys {
    if seen.add(key) { positions[key] = at } else { positions.swap_remove(key) }
  }

  positions
}
