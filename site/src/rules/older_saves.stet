// Allowances for what older versions of the page saved. Nothing that it saves today needs them.
// Two more need the page's state: `date_older_lists` in draft.stet, and the `facts` in
// session.stet's `ReviewIdentity`.
import ./directory { Account, Directory }

// Older versions kept no `stranger_email`. Their accounts have an email only as a qualifier, where
// several share a login. In today's, a qualifier adds nothing to the email and the login.
pub fn stranger_email_of(account: Account) -> Text? { account.qualifier }

// Whether an older version would have saved this, for the lists that today's reads as `directory`.
pub fn is_older_form_of(saved: Directory, directory: Directory) -> Bool {
  saved == without_stranger_emails(directory)
}

pub fn without_stranger_emails(directory: Directory) -> Directory {
  accounts = directory.accounts.map(it => Account { ..it, stranger_email: none })
  Directory { ..directory, accounts }
}
