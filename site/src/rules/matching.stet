// Working out which of an earlier review's accounts each of this one's is.
import ../reading/spelling { alias, spelling_key }
import ./directory { Account, Directory, Link }
import ./earlier { Earlier, EarlierAccount }

// What an account is known by, however each quarter's lists spell it.
pub data Identity { tool: Text, login: Text, name: Text }

fn Identity.handle(self) -> (Text, Text) { (@tool, @login) }
fn Identity.holding(self) -> (Text, Text) { (@tool, @name) }

pub fn identify(directory: Directory, account: Account) -> Identity {
  Identity {
    tool: spelling_key(account.tool),
    login: spelling_key(account.login),
    name: alias(directory.person(account.holder).name),
  }
}

pub fn identify_earlier(account: EarlierAccount) -> Identity {
  Identity {
    tool: spelling_key(account.tool),
    login: spelling_key(account.login),
    name: alias(account.holder),
  }
}

spec fn share_handle(one: Identity, other: Identity) -> Bool {
  one.tool == other.tool and one.login == other.login
}

spec fn has_sole_handle(all: [Identity], at: Int) -> Bool {
  every other in 0..all.size { other == at or not share_handle(all[other], all[at]) }
}

spec fn is_sole(all: [Identity], at: Int) -> Bool {
  every other in 0..all.size { other == at or all[other] != all[at] }
}

// README.md's rule, for the account at `before` in the earlier review and at `after` in this one.
spec fn is_match(then: [Identity], now: [Identity], before: Int, after: Int) -> Bool {
  0 <= before < then.size
    and share_handle(then[before], now[after])
    and if not (has_sole_handle(then, before) and has_sole_handle(now, after)) {
      then[before].name == now[after].name and is_sole(then, before) and is_sole(now, after)
    }
}

pub spec fn is_like(one: Identity, other: Identity) -> Bool {
  one.tool == other.tool and (one.login == other.login or one.name == other.name)
}

pub spec fn are_matched(directory: Directory, earlier: Earlier, before: Int, after: Int) -> Bool {
  then = earlier.accounts.map(identify_earlier)
  is_match(then, directory.accounts.map(account => identify(directory, account)), before, after)
}

// The removal at `before` has no match, and this account has its tool, and its login or its name.
spec fn could_be(directory: Directory, earlier: Earlier, before: Int, account: Account) -> Bool {
  0 <= before < earlier.accounts.size
    and earlier.accounts[before].is_removed()
    and is_like(identify_earlier(earlier.accounts[before]), identify(directory, account))
    and every after in 0..directory.accounts.size {
      not are_matched(directory, earlier, before, after)
    }
}

// Returns the directory with the earlier review in it, and its accounts linked to that one's.
pub fn with_earlier(directory: Directory, earlier: Earlier) -> Directory {
  claim result.earlier == earlier and result.as_of == directory.as_of
  claim identical(result.people, directory.people)
    and result.accounts.size == directory.accounts.size
  claim every at, account in directory.accounts {
    identical(result.accounts[at], Account { ..account, link: result.accounts[at].link })
  }

  claim every at, account in result.accounts {
    every before: Size {
      (account.link == :matched(before)) == are_matched(directory, earlier, before, at)
    }
  }

  // An account with no match resembles a removal just when there's one that it could be.
  claim every at, account in directory.accounts {
    every before: Size {
      if result.accounts[at].link == :resembles(before) {
        could_be(directory, earlier, before, account)
      }
    }
  }

  claim every at, account in directory.accounts {
    every before: Size {
      if result.accounts[at].link is none { not could_be(directory, earlier, before, account) }
    }
  }

  then = earlier.accounts.map(identify_earlier)
  now = directory.accounts.map(account => identify(directory, account))
  matches = find_matches(then, now)
  matched = Set.of(matches.filter_map(found => found))
  removals: List<Identity?> = List.filled_by(then.size, at => {
    if earlier.accounts[at].is_removed() and not matched.has(at) { some(then[at]) } else { none }
  })

  lookalikes = find_lookalikes(removals, now)
  accounts = List.filled_by(now.size, at => Account {
    ..directory.accounts[at],
    link: if matches[at] is some(found) {
      Link.matched(found)
    } else {
      lookalikes[at].map(found => Link.resembles(found))
    },
  })

  Directory { ..directory, accounts, earlier }
}

// Returns the position of a candidate that's like each of `wanted`, by its login if there's one.
pub fn find_lookalikes(candidates: [Identity?], wanted: [Identity]) -> List<Size?> {
  claim result.size == wanted.size
  claim every at, identity in wanted {
    match result[at] {
      some(found) =>
        found < candidates.size and candidates[found] is some(it) and is_like(it, identity)
      none => every candidate in candidates {
        if candidate is some(it) { not is_like(it, identity) }
      }
    }
  }

  var by_login = Map<(Text, Text), Size>(), by_name = Map<(Text, Text), Size>()
  for at, candidate in candidates {
    invariant every key, found in by_login {
      found < at and candidates[found] is some(it) and it.handle() == key
    }

    invariant every key, found in by_name {
      found < at and candidates[found] is some(it) and it.holding() == key
    }

    invariant every done in 0..at {
      if candidates[done] is some(it) { by_login.has(it.handle()) and by_name.has(it.holding()) }
    }

    identity = candidate else continue
    by_login[identity.handle()] = at
    by_name[identity.holding()] = at
  }

  wanted.map(it => by_login.get(it.handle()) else by_name.get(it.holding()))
}

// Returns the position in `then` of the match for each of `now`.
fn find_matches(then: [Identity], now: [Identity]) -> List<Size?> {
  claim result.size == now.size
  claim every after, found in result {
    every before: Size { (found == before) == is_match(then, now, before, after) }
  }

  // The harm: one earlier verdict vouches for two accounts.
  claim every after, found in result {
    every other in 0..after { found is none or result[other] != found }
  }

  handles_then = sole_positions(then.map(it => it.handle()))
  handles_now = sole_positions(now.map(it => it.handle()))
  (sole_then, sole_now) = (sole_positions(then), sole_positions(now))
  now.map(it => if handles_now.has(it.handle()) and handles_then.get(it.handle()) is some(at) {
    some(at)
  } else if sole_now.has(it) {
    sole_then.get(it)
  } else {
    none
  })
}

// Returns the position of each key that's there just once.
fn sole_positions<K: Key + Copy + Owned>(keys: [K]) -> Map<K, Size> {
  claim every key, at in result {
    at < keys.size
      and keys[at] == key
      and every other in 0..keys.size { other == at or keys[other] != key }
  }

  claim every at, key in keys {
    result.has(key) or any other in 0..keys.size { other != at and keys[other] == key }
  }

  var positions = Map<K, Size>(), seen = Set<K>()
  for at, key in keys {
    invariant every other: K { seen.has(other) == keys[..at].has(other) }
    invariant every done in 0..at {
      positions.has(keys[done])
        or any other in 0..at { other != done and keys[other] == keys[done] }
    }

    if seen.add(key) { positions[key] = at } else { positions.swap_remove(key) }
  }

  positions
}
