// How the accounts of a review answer to the rows that were pasted. Only claims use this.
import unicode
import ../rules/directory { Account, PersonId }
import ./cells { is_admin_row, is_inactive_row }
import ./sheets { Row }
import ./spelling { alias }

// A row of the accounts, with its tool, its holder, and the position of the account that it's in.
pub data Source { row: Row, tool: Text, holder: PersonId, at: Size }

// A row with neither a login nor an email goes by its name, so that has to agree too.
spec fn have_one_handle(one: Source, other: Source) -> Bool {
  one.tool == other.tool
    and unicode.name_key(one.row.cell(:login)) == unicode.name_key(other.row.cell(:login))
    and unicode.name_key(one.row.cell(:email)) == unicode.name_key(other.row.cell(:email))
    and alias(one.row.login()) == alias(other.row.login())
}

spec fn is_same_account(one: Source, other: Source) -> Bool {
  one.holder == other.holder and have_one_handle(one, other)
}

// The harm: one account gets two verdicts, of which its real holder may give one.
pub spec fn none_has_two_holders(sources: [Source]) -> Bool {
  every one in sources {
    every other in sources {
      if have_one_handle(one, other) and one.row.has_sure_handle() { one.holder == other.holder }
    }
  }
}

pub spec fn has_source(sources: [Source], at: Int, login: Str) -> Bool {
  any source in sources { source.at == at and source.row.login() == login }
}

pub spec fn has_admin_source(sources: [Source], at: Int) -> Bool {
  any source in sources { source.at == at and is_admin_row(source.row) }
}

pub spec fn has_inactive_source(sources: [Source], at: Int) -> Bool {
  any source in sources { source.at == at and is_inactive_row(source.row) }
}

pub spec fn are_made_from(accounts: [Account], sources: [Source]) -> Bool {
  none_is_lost = every source in sources {
    source.at < accounts.size
      and accounts[source.at].tool == source.tool
      and accounts[source.at].holder == source.holder
  }

  none_is_invented = every at, account in accounts { has_source(sources, at, account.login) }
  only_repeats_are_merged = every one in sources {
    every other in sources { (one.at == other.at) == is_same_account(one, other) }
  }

  admins_are_known = every at, account in accounts {
    account.is_admin == has_admin_source(sources, at)
      and account.inactive_statuses.is_empty() != has_inactive_source(sources, at)
  }

  none_is_lost and none_is_invented and only_repeats_are_merged and admins_are_known
}
