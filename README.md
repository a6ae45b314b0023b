# Quarterly Access Review

A web page that asks whether each employee still needs each tool. It leads with access that their
teammates lack, or that survives from an earlier job, and shows why each account is odd. There's no
server, and what you paste stays in your browser. It's written in Stet, whose pages are experimental.

    stet run --watch    # serves the page, and prints its address
    stet test           # needs Node 22.15 or later, and Chromium
    stet prove
    stet release        # writes site/dist, for a host that serves index.html at any path

## Using it

1. Press **Try it on a sample company**, or paste your staff list, job changes, accounts and last
   sign-ins, each with its headings. [site/src/sample](site/src/sample) has one of each. Say who you
   are, which makes you the review's *lead*. If any holders aren't on the staff list, you're shown
   each of these *strangers*, with their logins, emails and tools. Tick any that are you, and
   confirm that the rest aren't, or go back. The sample company doesn't ask.
2. In the **Queue**, keep (K), remove (R) or pass on (P) each account, and undo with U. Ordinary
   accounts can be kept in a batch, and all of one person's can be removed at once. A half-written
   note is saved in the browser, and an answer that's taken back returns its note. The list gives
   the login where one person has several accounts with a tool. The **Map** shows everyone's access
   at once.
3. **Removals** has the list to download, and **Handovers** has a request for each colleague who's
   been passed an account or named as a successor.
4. Sign the **Record**, and download it as a printable page or a spreadsheet. Once it's signed, it
   offers its file, to add beside next quarter's lists.

The spreadsheets end with "Signed off by" and "Signed off on", which are blank until sign-off. A
cell that would be run or changed, such as the login 00123, starts with a '.

Another reviewer answers by choosing their name in the top corner, or by opening a file that you
save from that menu. Files aren't merged, so pass one round in turn. Closing a review leaves the
pasted lists, unless it's signed and was made from them.

If another tab closes or replaces the review while a question is open, the question is withdrawn, or
else answering it changes nothing and the page says so. That goes for all three batches, naming a
successor, passing on, Undo, signing off and closing, even if the new review has the same accounts.

## Limits

- "root" under two people's names is two accounts, so one can be removed with no successor.
- All tabs share one reviewer. Choosing a name in one changes it in the others.
- Only the lead is asked about strangers. Another reviewer could be passed a stranger's account
  that's really their own, and judge it.
- A quote that's left open in an unused column can still hide rows, with only a note.
- A row with an extra cell that's last and empty isn't refused. Nor are a second export's headings,
  if they lack one of the first's columns.
- The role "Super User" isn't taken for an administrator's, and any unknown status counts as not
  working.
- An undated role from an old job isn't found if the account has another row that was granted since
  the move. A move that's dated the day after the export is ignored, with no notice.
- A removal that was Not checked isn't followed up again, and "Keep again" doesn't notice that an
  account has been switched back on.
- An account that goes by "Ek, Bo" doesn't match one that goes by "Bo Ek" in the next review.
- Closing a signed review erases any pasted lists that have the same rows, whatever their date.
- Half-written notes aren't in a saved file. A file of 5,000 accounts with long notes may not fit
  back in the browser beside its lists and the earlier review, and the page then says so.

[REVIEWS.md](REVIEWS.md) has examples of these.

## Removing all of one person's accounts

When two or more of a holder's accounts are waiting for a reviewer, their cards offer "Remove all
N", which has no key. It lists their tools, logins and roles, and asks her to confirm. That removes
just those that it listed. If another tab has since answered one, or made it a last administrator's
or a successor's, that one is left alone, and the page says so.

Each is an ordinary removal, hers and dated today, whose notes also say "Removed in a batch." It
takes the card's note, unless she has half written one on that account. Spaces, and characters that
can't be seen, aren't a note. One Undo takes them all back.

The other rules come first:

- On her own accounts the button is disabled, as Remove is.
- A tool's last administrator stays in her queue, so that she can name a successor on its card. If
  only this person's working accounts run a tool, the last of them stays. A leaver or a stranger
  can't be the administrator who remains, so if nobody else does, all of theirs stay.
- So does an account whose holder is named to take over its tool.
- Those still count in N. The question lists them apart, each with its reason, and removes the rest.
- Strangers who go by one name may be different people. If their rows give several email addresses,
  each address counts as a holder here, and the rows that give none count as one more. With one
  address or none, they can't be told apart, and count as one. A review that an older version
  started knows only the addresses that are on its cards.

## Following up an earlier review

Beside the four lists, you can add one earlier review's saved file, or take it off. It outlasts a
reload, and is cleared with the lists. A file is refused, with the reason, unless it's a signed
review that was exported before these lists. If you then move their date back too far, the review
can't start. A saved review needs no earlier file, and carries only one quarter back. Closing it
puts the earlier one back beside the lists, if they stay and it was made from them.

### Matching

An account matches an earlier one with the same tool and login, whoever holds it. If either review
has several with that tool and login, the holders' names must agree too. If that still leaves
several, none of those matches. Case and spacing don't matter. "Ek, Bo" is the same holder as "Bo
Ek", but it isn't the same login, so a row that has only that name doesn't match. A matched
account's card and pass request give the earlier verdict, reviewer, date and note, or say that it
was unreviewed.

That rule has limits:

- A login that's been given to someone else still matches, and brings the earlier verdict with it.
  The card says whose it was.
- A row with no login goes by its email, or else its name. So a changed email, or an export that
  gains or loses its login column, breaks the match. A removal is then Unclear, if the holder's name
  is the same.
- If both the login and the holder's name have changed, a removal is called Gone. That includes a
  leaver who's off the staff list, if the row gives no name. So is one that's missing from a partial
  export of its tool.
- A renamed tool is another tool, so its removals are Not checked. Extra spaces are ignored, but a
  missing one isn't, so "Pay roll" isn't "Payroll".
- Emails don't break a tie. One person's two accounts under one login never match, and nor do two
  namesakes'.
- Accounts are matched once, when the review starts.

### Earlier removals

| Outcome | When | Finding on this review's account |
|-|-|-|
| Still open | Its match is working. | "Removal not done", which comes first in the queue |
| Disabled | Its match isn't working. | "Only disabled", which is at least worth a look |
| Unclear | It has no match, but its tool has unmatched accounts with its login or its holder's name. | "Removal unclear" on each, which is out of place |
| Not checked | This review has no accounts for its tool. | |
| Gone | Otherwise. | |

Other findings stay. Keeping an account with one of these three needs a note, and doesn't change the
outcome. If an unclear account could be any of several removals, its card gives one of them.

The Record, the printable record and the follow-up spreadsheet list each removal, under the login
and holder that it had then, with those still open first. If it named a successor, they say whether
a colleague of that name is now a working administrator of the tool, or, if the tool wasn't checked,
that this isn't known.

### Keeping again

"Keep again" is a second batch. It offers a reviewer each waiting account for which all of this is
true, and shows her the earlier notes before she confirms:

- Its match was kept on its own, in neither kind of batch.
- Its holder's name and job, and its role, are as they were.
- Its only finding is "No peers" or "Peers lack it", and that same one was its only finding then.
  The numbers of peers may differ. A finding about a still earlier removal counts as another. Its
  findings then are worked out from the file, by today's rules.
- It isn't hers, or an administrator's.

These are her verdicts, dated today, and the record says "Kept again in a batch". Each takes any
note that she has half written, but not the earlier one, which may be someone else's words. One Undo
takes them all back.

## How the lists are read

### Headings

Case doesn't matter, and a hyphen or an underscore counts as a space. If a list has two headings
from one row of this table, it uses the one that comes first here.

| List | Column | Headings |
|-|-|-|
| All | Name | name, full name, employee name, display name, person, employee |
| All | Email | email, email address, work email, e-mail, user email |
| All | Login | login, logins, username, user name, user, account |
| Staff | Job | job, job title, position, title, role |
| Staff | Status | status, employee status, employment status |
| Job changes | Old job | old job, previous job, old title, previous title, old role, from |
| Job changes | Date | date, effective date, effective, changed, changed on |
| Accounts, sign-ins | Tool | tool, application, app, software, system, service |
| Accounts | Role | role, roles, user role, access, access level, level, permission, permissions |
| Accounts | Admin | admin, is admin, administrator |
| Accounts | Status | status, account status |
| Accounts | Granted | granted, granted on, date granted, created, created at, since |
| Accounts, sign-ins | Last sign-in | last sign-in, last sign-in date, last signed in, last login, last login date, last active, last seen, and in the sign-ins, date |

Above its other remarks, each box names the columns that it makes no use of, and those that it could
use. It also says if no administrator will be recognised, for want of a role or admin column, or if
everyone counts as current staff, for want of a status. None of that stops the review from starting.

As in any CSV, a cell in quotes may run over several lines, so a quote that's left open could hide
rows. In a column that's used, a cell with both a line break and the list's separator is refused, at
the line where that cell begins. For other cells of several lines, the box says where the first is.
Ditto marks (") are refused, and so is a row that repeats the headings, since the rows below it may
have their columns in another order.

### People

Someone on the staff list goes by their name, their email, each login in their "Logins" cell, and
the part of their email before the @, which counts as a login. "Lee, Ann" is "Ann Lee". Here, and in
jobs, tools and headings, case and spacing don't matter, and nor do curly apostrophes or characters
that can't be seen.

Separate the logins in that cell with semicolons, commas or line breaks, as in `bek; Bobby Ek`. A
space doesn't separate them, so `bek bek2` is one login. In a CSV, a cell with commas or line breaks
needs quotes round it. List a login such as "Ek, Bobby" as `Bobby Ek`.

- A row is about the colleague whom its email singles out, or else its login, or else its name.
- If that cell isn't an address, and another of the three means only other colleagues, the row is
  refused. So is one that could be either of two. Give the row an email to say whose it is.
- An account's row is refused if its email and login are two different colleagues' addresses.
  Otherwise an address overrules a cell that means only other colleagues, and each such account's
  row gets a notice that names both people.
- Namesakes are two people, but each name that's on the staff list more than once gets a notice,
  with their addresses. If they're one person, keep one row, and put the other address under
  "Logins".
- If only the start of an email makes an account a colleague's, it gets a notice when its row has
  another name or address, or when that word is in another colleague's name.
- An account is a stranger's only if none of the three is on the staff list. A stranger goes by the
  row's name, or else its login, or else its email. Two who go by different names are two people.
- All the accounts of a stranger whom the lead marks are hers, as if their rows had her name. If
  that merges two rows, or leaves a sign-in in doubt, she gets the notice before she confirms.

### Accounts

One holder's rows for a tool are one account only if they agree in both login and email, ignoring
case. A blank agrees only with a blank. Where two of a tool's accounts share a login, their emails
are shown on the card, the removal list, the handover requests and the record. One that lacks an
email or a login says so instead. Outsiders who go by one name have an account each, but share a row
on the map.

Rows that agree in tool, login and email but have different holders are refused, unless each gives a
name and neither cell is an address. Then they're two accounts, as two people's "guest" would be.

### Sign-ins

If just one of a tool's accounts has a sign-in's login, the sign-in counts for that account, whether
or not the staff list has the login. But it's ignored with a notice if both give an email and those
differ, or if its email or name is someone else's. That goes by the staff list, or if that lacks it,
by the rows of the accounts. An account with no login goes by its email, or else its name, unless
another has that as its login.

Otherwise:

- A sign-in never counts for an account that lacks its login while another has it. If none has it,
  and some have an address that it gives, as their email or their login, it can only be theirs.
- A sign-in that gives an email never counts for an account with a different one. If either has no
  email, a login that's an address stands in for it.
- A sign-in that gives a login and an email goes to the account that has both. An email alone is
  enough to choose between accounts whose emails differ.
- A sign-in under one of the logins in a person's "Logins" cell never counts for an account under
  another of them.
- Within those rules, it goes to the person's account that it names, or else to their only account
  with the tool, unless it names someone else's.
- If that leaves no account, or several, as an email alone does when two logins share it, the
  sign-in is ignored with a notice.

So a sign-in under one pasted account's login, or else its email, never makes another look used. A
sign-in to an account that wasn't pasted can still count for its holder's only one, unless their
emails or listed logins tell them apart.

### Dates

"Lists exported on" is today's date, unless you've typed one. Once there's anything in a list, the
date that's showing stays until you change it or clear the lists. Emptying every box by hand clears
it too, unless you typed it. Lists that an older version saved with no date take that of the open
review, if it was made from them, or else the day that they're next opened.

A date such as 3/4/2026 is refused until you choose an order of dates. That order is for all four
lists, and a date that can only be in the other is then refused. So is a grant or a sign-in that's
over a day after the lists were exported. A job change that far ahead only gets a notice.

### Administrators

A role with "admin", "owner", "superuser" or "root" in it is an administrator's, except where the
word "non", "no", "not", "not a" or "not an" comes directly before that, joined by a space, a
hyphen, an underscore or nothing. One mention that isn't so denied is enough. So "Non-prod admin"
and "Owner (not admin)" are administrators, and "NON_ADMIN" and "Not-an-admin" aren't.

A role's name is only a guess at its powers: a "Product owner" may have none, and a "Maintainer" may
have them all. An Admin column, of yes or no, has the last word.

An account is *working* if the status in each of its rows is blank, "active" or "enabled", in any
case. Any other status is shown on its card, and the account then doesn't count as a remaining
administrator. The only finding that it changes is "Removal not done", to "Only disabled". If an
administrator needs no successor, the card names up to five who would remain, with their logins and
roles, and counts the rest.

## The rules, and what's proved

Each rule below is proved, except for the parts that are called only tested. That the page never
stops with an error isn't proved.

### From pasted rows to accounts, in [site/src/reading](site/src/reading)

- **No account is lost or invented.** Unless a problem is reported, each row of the accounts is in
  exactly one account, with its tool, and each account comes from a row. Two rows share an account
  just when they have the same tool, holder, login and email. Rows with neither a login nor an email
  must have the same name too.
- **An account is held by someone whom its row names,** and is a stranger's only if the row names
  nobody on the staff list. That stranger has the row's name. If a row's cells disagree about which
  colleague it is, it can go only to one whose address it gives.
- **The exception is a marked stranger, whose accounts are all the lead's,** so the review's rules
  stop her from judging them. Listing the strangers, and passing on her ticks, are only tested.
- **A row whose cells mean different colleagues never becomes an account in silence.** It's refused
  if its email and login are their addresses, and otherwise it's refused or its line has a notice.
  What the notice says, and that the page shows it, are only tested.
- **No account has two holders.** Rows that agree in tool, login and email have one holder, if one
  of them has no name, or that login or email is an address.
- **An account is an administrator's just when one of its rows says so,** and is working just
  when all of them do, by the rules above.
- Each email on the staff list has an @. No two people on it share an email, or share a name unless
  both have emails.
- **A sign-in is never matched to an account that lacks its login while another of the tool's has
  it.** Nor is it to another tool's account, or to one with a different address in its email column.
- **If just one account has its login, it's matched to that one,** unless the rest of its row is
  found not to fit. Judging that by its email and name is only tested. So are the other
  [rules on sign-ins](#sign-ins), including those for a login that no account has, and giving the
  matched account the right date.

Those proofs start from a list that's been split into lines and columns, and from the staff as they
were read. The following are only tested:

- Splitting a list, finding its columns, reading each person's row, and an account's role and dates.
- What the proofs take on trust: when two spellings are the same, the part before the @, splitting a
  "Logins" cell, which cell a stranger goes by, which rows have to agree on their holder, and what
  counts as a letter before "no".
- That a good paste has no problems, that a problem stops the review, and that a repeated row gets
  the same holder.

### The review, in [site/src/rules](site/src/rules)

From here on, the rules take the accounts as they were read, and an account belongs to whomever
[its row names](#people). So an outsider with a colleague's name counts as that colleague, even with
another email, and a colleague whose row matches nothing on the staff list counts as a stranger.

Two more things limit the rules on one's own access and peers. Each gets a notice, which doesn't
stop the review from starting:

- An account under your login or name, but with a colleague's address, is that colleague's. So you
  can judge it.
- If the staff list has you under two addresses, you're two people. So you can judge the other's
  accounts, and can be your own peer. There's no notice if the two rows have different names.

- **Every account has exactly one verdict, or is listed as unreviewed.** It's listed just once, as
  kept, removed or unreviewed. A second verdict is refused, and an answer changes no other account.
- **Reviewers never judge their own access.** Nor can they be passed it, erase a verdict on it, or
  name themselves as a successor.
- **Removing a tool's last administrator requires a successor,** who's on the current staff and
  isn't losing that tool. So a tool that loses an administrator still has a working one on the
  staff, or a successor, whatever the order of the removals and withdrawals. An administrator counts
  as remaining just when they're on the staff, and their account is working and isn't being removed.
- **A person is never among their own peers.** The peers are exactly the other current staff in the
  job, each counted once.
- A peer counts as having a tool, or administering it, just when one of their accounts says so, even
  a suspended one.
- **All that's found odd is true, and all that's odd is found,** with the right counts of peers.
  [oddness.stet](site/src/rules/oddness.stet) defines each finding. If several old jobs would do,
  which one is named is only tested.
- A queue has just the accounts that await its reviewer, once each. Removals that weren't done
  come first. Then come those that are rare, from an old job, a leaver's, a stranger's or an unclear
  removal, and ordinary ones come last. The order within each of those groups is only tested.
- **The ordinary batch keeps only accounts with nothing odd** that await its reviewer, and are
  neither hers nor an administrator's. So each is held by current staff, a teammate has the tool
  too, and it isn't from an old job, with or without the holder's fellow movers. Any such batch is
  accepted, any other changes nothing, and no account outside it changes.
- **"Remove all" offers just one holder's accounts that await its reviewer,** once each, and never
  joins two strangers whose addresses are known to differ. **It removes only the accounts that it's
  given, all from that offer, and never changes a verdict.** Either each gets her removal, with its
  note and date, or nothing changes. It's accepted if none is hers, an administrator's or a
  successor's. Which administrators' and successors' accounts are held back is only tested. So are
  finding a stranger's address, and choosing each note.
- **Each waiting pass and each successor has a handover request.** Nobody gets two, or an empty one,
  and each lists just the accounts that are left with its recipient, once.
- Only the lead signs off, and after that no verdict, pass or withdrawal is accepted.

For "Remove all", the ordinary batch and "Keep again", it isn't proved that the accounts which get a
verdict are the ones that the reviewer was asked about. That's only tested, and so is that no answer
lands in another review.

### From one review to the next, also in [site/src/rules](site/src/rules)

- What's kept of a signed review has each account's tool, login and holder, whether it was removed,
  kept on its own or unreviewed, and its verdict's reviewer, date and note.
- **Accounts match just as [the rule](#matching) says,** and no two share a match. An account is
  "Removal unclear" just when it has no match, and could be a removal that has none.
- **Every earlier removal is listed once, with one outcome, and is never called gone while it has a
  match.** Each outcome is true by the table above, and those still open come first. A line has the
  removal's tool, login, holder, reviewer and date. Gone means only that nothing like it was found,
  so an account that's [changed too much to match](#matching) can be called Gone while it's open.
- **An account with one of the three findings on removals is never kept in a batch, or without a
  note.** With a note it can be kept on its own, and no other account needs one.
- **An earlier review never gives a verdict by itself, and no account is kept again twice running.**
- **"Keep again" offers and accepts just the accounts that [its rule](#keeping-again) allows,** so
  each is held by current staff. Any other batch changes nothing, and no account outside it changes.

The proofs take two things on trust, which are only tested: when two tools, logins or names are
spelled the same, and which characters don't count as a note. Also only tested are refusing a file
for its date, whether a successor has taken over, the counts of outcomes, the words on cards and
requests, and that a file carries only one quarter back.

### What comes out, in [site/src/reports](site/src/reports)

- **The record has one line for each account, and the removal list one for each removal,** and no
  others. A line has its account's tool, login and holder, and its verdict, reviewer and date.
- No account is on the removal list unless someone other than its holder chose to remove it.

The rest of a line is only tested: its job, role, findings and notes, including any successor's
name, and how a name or a login is worded. So is writing out the letters, the spreadsheets and the
printable record.

### What else is only tested, or checked

Also only tested are reading dates, the staff's statuses and job changes, keeping the export date,
naming unused columns, refusing quotes that hide rows, every other notice, saving, asking about
strangers, asking before anything is erased, Undo, what the page passes to the proved rules, and all
that it draws.
[REVIEWS.md](REVIEWS.md) lists the bugs that reviews have found.

A saved review is checked as it's opened, and refused if it has a missing entry, a verdict by the
holder or a missing successor. So it is if an account that was to be removed is kept in a batch or
without a note, or one is kept again whose match wasn't kept on its own. It keeps its accounts as
they were first read and matched, and its batches aren't otherwise checked again. Its findings are
worked out afresh, so one that an earlier version saved may show an account as both from an old job
and kept in a batch.

There's no sign-in, so the page believes who you say you are. A signature is only a name and a date,
and whoever edits a saved file can remove it, or change a verdict. A row that gives only the login
"sam" goes to the colleague whose email begins sam@, or is refused if someone else lists that login.

## Where the brief was silent

- A pass isn't a verdict. The account is unreviewed until its new reviewer answers, and a review can
  be signed with accounts unreviewed. A waiting pass then keeps its request, which asks for the
  answer to be sent to the lead.
- "Handover requests" is taken to cover both passes and successions.
- A leaver or a robot doesn't count as a remaining administrator.
- Access is *rare* if at most a third of the peers have it, and *idle* after 90 days. It's *from an
  old job* if it wasn't granted since the move, at least half of that job have it and fewer than
  half of the new one do, or if it's rare and was granted before a move. Having no peers in the new
  job counts as fewer than half.
- Admin rights alone can be from an old job, even in a tool that everyone has: if at least half of
  the old job administer it, and fewer than half of the new one do.
- Access or admin rights are also from an old job if those rules say so without the teammates who
  came from that same job, on or before the day of the export. If that leaves nobody, it's as if
  there were no peers. Where it makes the difference, the card says how many were left out, and why.
  Every other finding, and the card's lineup, counts all the peers.
- Leavers' and strangers' accounts lead the queue too. Comparisons use the lists as they were
  pasted, so verdicts don't reorder it. The staff list gives each person's present job.
- A row that can't be read stops the review from starting, so no account is dropped unseen. So does
  a person who's listed twice, a staff email with no @, a row that could be two people's, or a date
  that could be two days.
- One review is kept at a time, in about 5 MB of browser storage. With 500 people and 5,000
  accounts it took 2 MB, and a verdict took about a tenth of a second. Rereading the lists after an
  edit took about 0.5 s. With an earlier review of that size, and a short note on every verdict in
  both, it took 3.9 MB. A verdict was then about 0.05 s slower.

## Stet's parts

It uses the look, data_table, dialog, combobox, menus, toasts, tooltips, shortcuts, uploads, avatar
and icons. It leaves out extra/undo, since restoring an old copy could erase another reviewer's
verdict; tabs, since each screen has an address; and panes, since the queue's list needs no
resizing and goes below the card on a phone. The strangers are plain checkboxes, and not a
MultiSelect or a data_table's selection, since the lead has to see them all and answer for each.
