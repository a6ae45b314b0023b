# Quarterly Access Review

Every quarter, a manager has to confirm who should still have which software accounts. This web page
takes her through them one at a time. It starts with access that someone's teammates lack, or that
survives from an earlier job, and says why each account is odd. She ends up with a list of accounts
to remove, requests for her colleagues, and a signed record. There's no server, so what she pastes
stays in her browser.

## Running a review

Run `stet run --watch`, and open the address that it prints. You can press **Try it on a sample
company**, or follow this example.

**1. Paste the four lists,** each with its headings. Only the staff list and the accounts are
required.

Staff list:

```csv
Name,Email,Job,Status
Ann Lee,ann@x.example,Manager,active
Bo Ek,bo@x.example,Clerk,active
Cy Oh,cy@x.example,Clerk,active
Di Fox,di@x.example,Accountant,active
Ed Ray,ed@x.example,Clerk,left
```

Job changes:

```csv
Name,Old job,Date
Bo Ek,Accountant,2026-06-01
```

Accounts:

```csv
Email,Tool,Role
bo@x.example,Wiki,Member
cy@x.example,Wiki,Member
ed@x.example,Wiki,Member
bo@x.example,Bank,Member
di@x.example,Bank,Admin
```

Last sign-ins:

```csv
Email,Tool,Date
bo@x.example,Wiki,2026-09-29
cy@x.example,Wiki,2026-09-28
ed@x.example,Wiki,2026-05-15
```

**2. Start the review.** Set "Lists exported on" to 30 September 2026, choose Ann Lee under "You
are", and press **Start the review**. That makes Ann the *lead*, who gets every account at first and
signs at the end. Her queue has the odd accounts first, and shows only a job for the ordinary ones:

| Group | Account | What stands out |
|-|-|-|
| Out of place | Ed Ray · Wiki | Has left · Idle 138 days |
| Out of place | Bo Ek · Bank | From an old job · Peers lack it |
| Worth a look | Di Fox · Bank | No peers |
| Ordinary | Bo Ek · Wiki | Clerk |
| Ordinary | Cy Oh · Wiki | Clerk |

**3. Answer for each account.** You can keep it (K), remove it (R) or pass it to a colleague (P),
and undo an answer (U). Here, press **Remove** for Ed's Wiki and for Bo's Bank, and **Keep** for
Di's Bank. Then press **Keep 2 ordinary**, and **Keep them**.

**4. Open Removals,** which has the list to download for whoever closes the accounts:

| Tool | Person | Login | Role |
|-|-|-|-|
| Bank | Bo Ek | bo@x.example | Member |
| Wiki | Ed Ray | ed@x.example | Member |

**5. Sign off on the Record,** and download it as a printable page or a spreadsheet. Then press
**Save for next quarter**. If you add that file beside next quarter's lists, the page checks that
these removals were done.

The **Map** shows everyone's access at once, and **Handovers** has a request for each colleague
who's been passed an account, or named to take over a tool.

## What's proved, and what's only tested

The page is written in Stet, whose compiler can prove that a rule holds for every input. Each
bulleted statement in this section is proved.

**Reading the lists**

- No account is lost or invented. Unless a problem is reported, each row of the accounts is in
  exactly one account, and each account comes from a row. Rows are merged, and an account is an
  administrator's or is working, just as [the rules](#accounts) say.
- An account is held by someone whom its row names, and is a stranger's only if the row names nobody
  on the staff list. If the lead marks that stranger as herself, all of their accounts are hers.
- An account's row whose cells mean different colleagues is refused, or else goes with a notice to
  one whose address it gives. It's always refused if its email and login are their addresses.
- Rows that [have to agree on their holder](#accounts) do, and nobody is [listed twice](#people).
- A sign-in is never matched to another tool's account, to one with a different address in its email
  column, or to one that lacks its login while another has it. If just one account has its login,
  it's matched to that one, unless the rest of its row is found not to fit.

These proofs start from lists that are already split into cells. The splitting is only tested, as
are reading the staff's rows, job changes, roles and dates, the rest of the rules on sign-ins, and
that a good paste has no problems. The proofs take on trust when two spellings are the same, the
part of an email before the @, which cell a stranger goes by, which rows have to agree on their
holder, and what counts as a letter before "no".

**The review**

- Every account has exactly one verdict, or is listed as unreviewed. A second verdict is refused,
  and an answer changes no other account.
- Reviewers never judge their own access. Nor can they be passed it, erase a verdict on it, or name
  themselves as a successor.
- Removing a tool's last administrator requires a successor. So a tool that loses an administrator
  still has a working one on the staff, or a successor, in whatever order the answers come.
- A person is never among their own peers, and each peer is counted once.
- Every [finding](#findings) is true, with the right counts of peers, and none is missed.
- A queue has just the accounts that await its reviewer, once each. Removals that weren't done come
  first, and the three groups are in order.
- "Keep N ordinary" and "Keep again" accept just the accounts that [their rules](#batches) allow, so
  neither keeps a leaver's or a stranger's. The first keeps only what a teammate has too.
- "Remove all" offers just one holder's waiting accounts, and never joins two strangers whose
  addresses are known to differ. It removes only accounts from that offer, and is accepted if none
  is the reviewer's, an administrator's or a successor's.
- A batch gives each of its accounts the reviewer's verdict, note and date, or else changes nothing.
  It never changes another account, or a verdict that's been given.
- Each waiting pass and each successor has a handover request. Nobody gets two, or an empty one, and
  each lists just the accounts that are left with its recipient, once.
- Only the lead signs off, and after that no verdict, pass or withdrawal is accepted.

These go by whose each account was read to be, which [can be wrong](#limits). It's only tested that
a batch gets the accounts that the reviewer was asked about, and that no answer lands in another
review. So are the order within a group, which of several old jobs is named, and, for "Remove all",
which accounts are held back, finding a stranger's address and choosing each note.

**From one review to the next**

- What's kept of a signed review has each account's tool, login and holder, whether it was removed,
  kept on its own or unreviewed, and its verdict's reviewer, date and note.
- Accounts match just as [the rule](#following-up-an-earlier-review) says, and no two share a match.
- Every earlier removal is listed once, with the outcome that those rules give, and its tool, login,
  holder, reviewer and date. Those still open come first, and none is called Gone while it has a
  match.
- An account that was to be removed, or may have been, is kept only on its own and with a note. No
  other account needs a note.
- An earlier review never gives a verdict by itself, and no account is kept again twice running.

These take on trust when two spellings are the same, and what counts as a note. Refusing a file for
its date is only tested, as are whether a successor has taken over, the counts of outcomes, and that
a file carries only one quarter back.

**What comes out**

- The record has one line for each account, and the removal list one for each removal, and no
  others. A line has its account's tool, login and holder, and its verdict, reviewer and date.
- No account is on the removal list unless someone other than its holder chose to remove it.

The rest of a line is only tested, including any successor's name and how a login is worded. So is
everything else: writing out the requests and downloads, all that the page draws, what it passes to
the proved rules, saving and Undo. It isn't proved that the page never stops with an error.

## The rules

A row that can't be read is a *problem*, and stops the review from starting, so that no account is
dropped unseen. A *notice* doesn't stop it. Unless a rule says otherwise, spellings are compared
without regard to case, extra spaces, curly apostrophes or characters that can't be seen.

### Columns

In a heading, a hyphen or an underscore counts as a space. If a list has two headings from one row
of this table, it uses the one that comes first here.

| List | Column | Headings |
|-|-|-|
| All | Name | name, full name, employee name, display name, person, employee |
| All | Email | email, email address, work email, e-mail, user email |
| All | Login | login, logins, username, user name, user, account |
| Staff | Job | job, job title, position, title, role |
| Staff | Status | status, employee status, employment status |
| Job changes | Old job | old job, previous job, old title, previous title, old role, from |
| Job changes | Date | date, effective date, effective, changed, changed on |
| Accounts, sign-ins | Tool | tool, application, app, software, system, service |
| Accounts | Role | role, roles, user role, access, access level, level, permission, permissions |
| Accounts | Admin | admin, is admin, administrator |
| Accounts | Status | status, account status |
| Accounts | Granted | granted, granted on, date granted, created, created at, since |
| Accounts, sign-ins | Last sign-in | last sign-in, last sign-in date, last signed in, last login, last login date, last active, last seen, and in the sign-ins, date |

Each box names the columns that it ignores, and those that it could use. It says if a missing column
means that no administrator will be recognised, or that everyone counts as current staff.

A quote that's left open could hide rows. So in a column that's used, a cell with both a line break
and the list's separator is refused. For other cells of several lines, the box says where the first
is. Ditto marks (") are refused, and so is a row that repeats the headings or has too many cells.

### People

The staff list gives each person's present job. Someone on it goes by their name, their email, the
part of that before the @, and each login in their "Logins" cell. "Lee, Ann" is "Ann Lee". Separate
the logins with semicolons, commas or line breaks, but not spaces, as in `bek; Bobby Ek`. List a
login such as "Ek, Bobby" as `Bobby Ek`.

An email with no @ is refused. So is a person who's listed twice, which means a repeated email, or a
repeated name unless both rows have emails. Such namesakes are two people, and get a notice.

In the other three lists, a row is about the colleague whom its email singles out, or else its
login, or else its name.

- A row that could be either of two colleagues' is refused, and so is one whose cells mean different
  colleagues.
- An address overrules the other cells, and an account's row then gets a notice that names those
  people. But that row is refused if its email and login are two colleagues' addresses.
- If only the start of an email makes an account a colleague's, it gets a notice when its row has
  another name or address, or when that word is in another colleague's name.
- If none of the three cells is on the staff list, a job change is ignored with a notice, and an
  account is a *stranger's*. Strangers are told apart by the row's name, or else its login, or else
  its email, and each has one row on the map.

Before a review starts, the lead is shown the strangers, with their logins, emails and tools, and
marks any that are her. Their rows are then read as if they had her name, and she sees any new
notices before she confirms. The sample company doesn't ask.

### Accounts

Rows are one account if they have the same tool, holder, login and email, ignoring only case. A
blank agrees only with a blank, and rows with neither a login nor an email must have the same name.
Rows that differ only in their holder are refused, unless each gives a name and neither cell is an
address, as with two people's "guest".

Where a tool's accounts share a login, the cards, the removal list, the requests and the record show
their emails too, or say that there's none. The queue shows the login where one person has several
accounts with a tool.

An account is *working* if the status in each of its rows is blank, "active" or "enabled". Any other
status is shown on its card.

It's an *administrator's* if any of its rows says so. An Admin column, of yes or no, has the last
word. Otherwise the role has to mention "admin", "owner", "superuser" or "root" at least once
without "non", "no", "not", "not a" or "not an" directly before it, joined by a space, a hyphen, an
underscore or nothing. So "Non-prod admin" and "Owner (not admin)" are administrators, and
"NON_ADMIN" isn't.

### Sign-ins

A sign-in counts for at most one of its tool's accounts. These rules apply in order, and if they
leave it no account, or several, it's ignored with a notice.

1. If just one account has its login, it counts for that one, whether or not the staff list has the
   login. But it's ignored if both give an email and those differ, or if its email or name is
   someone else's. The staff list says whose those are, or else the accounts' rows do. An account
   with no login goes by its email, or else its name, unless another has that as its login.
2. Otherwise the page works out who signed in, as under [People](#people). If the list has both a
   Login and an Email column, and one of that person's accounts has the same two cells, blanks
   included, it counts for that one.
3. A sign-in *names* the accounts that share its login, or if it gives none, those with its email.
   If it gives both, it names those that have both, or else those with its login and no email. If it
   names just one, and that has its email, it counts for that one, whoever holds it.
4. Otherwise it can only count for an account of the person who signed in. That has to be one that
   it names, and if it names several, the row needs a second cell to say whose it is. If no account
   has its login, or its email when it gives no login, any of that person's will do, unless the row
   names another stranger too. Even then, if some accounts have an address that it gives, as their
   email or their login, only those will do.
5. If several are left, it goes to the only one with its email, or, if it has a login, to the only
   one with its email and no login. Failing that, it goes to the only one that goes by its name.
6. It doesn't count even for the one that's left if they have different addresses, where a login
   that's an address stands in for a missing email. Nor does it if it gives a login and their email
   cells differ, or if they're under two different logins from that person's "Logins" cell. An email
   that they share doesn't count as one of those two.

### Dates

"Lists exported on" is today's date, unless you've typed one. Once there's anything in a list, the
date that's showing stays until you change it or clear the lists. Emptying every box by hand clears
it too, unless you typed it.

A date such as 3/4/2026 is refused until you choose an order of dates. That order is for all four
lists, and a date that can only be in the other is then refused. So is a grant or a sign-in that's
over a day after the export. A job change that far ahead only gets a notice.

### Findings

A person's *peers* are the other current staff in their job, so someone with no job has none. Peers
are compared by the lists as they were pasted, so verdicts don't reorder the queue.

| Group | Finding | When |
|-|-|-|
| Out of place | Has left, Unknown holder | The holder is a leaver, or a stranger. |
| Out of place | From an old job | See below. |
| Out of place | Peers lack it | At most a third of the peers have the tool. |
| Worth a look | Unusual admin | More have it, but at most a third administer it, as the holder does. |
| Worth a look | No peers | Nobody else has the job. |
| Worth a look | Idle, Never used | The last sign-in was at least 90 days before the export, or "never". |
| Worth a look | No sign-in date | The account has none, though others of its tool do. |

An [earlier review](#following-up-an-earlier-review) can add three more. An account with none is
*ordinary*.

An account is from an old job if it wasn't granted since the move, at least half of that job have
the tool, and fewer than half of the new one do. Having no peers counts as fewer than half. The same
test applies to admin rights alone. It's also from an old job if its peers lack it, and it was
granted before a move.

Teammates who came from the same job, by the day of the export, could hide each other's leftovers.
So those tests are tried again without them, and the card says if that made the difference. Every
other finding, and the card's lineup, counts all the peers.

### Answering

- A pass isn't a verdict, so the account is unreviewed until its new reviewer answers. She does that
  by choosing her name in the top corner, or by opening a file that you save from that menu.
- An administrator *remains* if they're on the current staff, and their account is working and isn't
  being removed. The card names up to five who would remain, and counts the rest. If there are none,
  a removal needs a *successor*, who's on the current staff and isn't losing that tool.
- A half-written note is saved in the browser, and an answer that's taken back returns its note.
  Spaces, and characters that can't be seen, aren't a note.
- A review can be signed with accounts unreviewed. A waiting pass then keeps its request, which asks
  for the answer to be sent to the lead.
- The spreadsheets end with "Signed off by" and "Signed off on", which are blank until sign-off. A
  cell that a spreadsheet would run or change, such as the login 00123, starts with a '.

### Batches

A batch takes only accounts that await the reviewer and aren't hers, and asks her first. It then
answers just those that she was asked about, less any that another tab has since ruled out. The
verdicts are hers, dated today and marked as a batch in the record. Each takes any note that she has
half written on its account, and one Undo takes them all back.

**"Keep N ordinary"** keeps the ordinary accounts, apart from administrators'.

**"Keep again"** shows her the earlier review's notes, but doesn't copy them. It keeps each account
for which all of this is true:

- Its match was kept on its own.
- Its holder's name and job, and its role, are as they were, and it isn't an administrator's.
- Its only finding is "No peers" or "Peers lack it", and that was its only finding then, by today's
  rules. The numbers of peers may differ.

**"Remove all N"** is on the card when two or more of its holder's accounts are waiting. It has no
key, and is disabled on her own. An account with no note of its own takes the card's. If another tab
has ruled some out, the page says how many.

- It tries the accounts in turn, with the card's first, and holds back any that would need a
  successor, or whose holder is named to take over its tool. Those count in N, are listed apart with
  the reason, and stay in the queue.
- So if only a colleague's working accounts run a tool, the last of them stays. If only a leaver's
  or a stranger's do, they all stay, since none of those counts as remaining.
- If one stranger's rows give several addresses, each address counts as a holder here, and the rows
  that give none count as one more.

### Following up an earlier review

Beside the four lists, you can add one earlier review's file, or take it off. It has to be signed,
and exported before these lists. If you then move their date back too far, the review can't start. A
review carries what it needs of that file, but only one quarter back.

When the review starts, each account *matches* an earlier one with the same tool and login, whoever
holds it. A row with no login goes by its email, or else its name. If either review has several with
that tool and login, the holders' names must agree too, and if that still leaves several, none
matches. "Ek, Bo" is "Bo Ek" as a holder's name, but not as a login. A matched account's card and
pass request give the earlier verdict, reviewer, date and note, or say that it was unreviewed.

Each earlier removal gets one *outcome*:

| Outcome | When | Finding on this review's account |
|-|-|-|
| Still open | Its match is working. | "Removal not done", which comes first in the queue |
| Disabled | Its match isn't working. | "Only disabled", which is worth a look |
| Unclear | It has no match, but its tool has unmatched accounts with its login or its holder's name. | "Removal unclear" on each, which is out of place |
| Not checked | This review has no accounts for its tool. | |
| Gone | None of those is true. | |

Keeping an account with one of these findings needs a note, and doesn't change the outcome. If an
unclear account could be any of several removals, its card gives one of them. The Record, the
printable record and the follow-up spreadsheet list each removal under the login and holder that it
had then. If it named a successor, they say whether a colleague of that name is now a working
administrator of the tool, or that this isn't known.

### Saving and closing

The browser keeps one review at a time, and the lists with any earlier file. Closing a review leaves
the lists, and puts its earlier review back beside them if it was made from them. But if such a
review is signed, closing it clears them. The page asks before it erases anything, and erases
nothing if another tab has changed it meanwhile.

If another tab closes or replaces the review while any question is open, the question is withdrawn,
or else answering it changes nothing and the page says so. That goes for Undo too, and holds even if
the new review has the same accounts.

A saved review is checked as it's opened. It's refused if it has a missing entry, a verdict by the
holder or a missing successor. So it is if an account that was to be removed is kept in a batch or
without a note, or one is kept again whose match wasn't kept on its own. Its batches aren't
otherwise checked again. It keeps its accounts as they were first read and matched, but its findings
are worked out afresh.

Whatever an older version saved still opens. Undated lists take the date of the open review, if it
was made from them, or else the day that they're next opened.

## Limits

**Who is reviewing**

- There's no sign-in, so anyone can answer under your name. A signature is only a name and a date,
  and whoever edits a saved file can remove it, or change a verdict.
- All tabs share one reviewer, so choosing a name in one changes whose verdicts the others record.
- Files aren't merged. If two colleagues answer in their own copies, you can open only one's
  answers, so pass one file round in turn.

**Whose an account is**

- You can judge your own account if its row has a colleague's address, since it's then theirs. It
  does get a notice.
- If the staff list has you under two addresses, you can judge the other's accounts, and be your own
  peer. There's no notice if the two rows have different names.
- Only the lead is asked about strangers. Another reviewer could be passed a stranger's account
  that's really their own, and judge it.
- An outsider with a colleague's name is taken for that colleague, whatever their email, and a row
  with only the login "sam" goes to sam@. So an outsider's account can look ordinary, or be removed
  with the colleague's by "Remove all".
- Two strangers with one name are removed together by "Remove all", unless both give an address. In
  a review that an older version started, that has to be an address that their cards show.

**Rows that are misread**

- A quote that's left open in an unused column can hide the rows below it from the review. The box
  only says that a row runs over several lines.
- A stray comma isn't caught if the row's last cell is empty. Under `Email,Tool,Role,Notes`, the row
  `bo@x.example,Wiki,Member, Admin,` is read as a Member.
- If you paste a second export below the first, and it lacks one of the first's columns, its
  headings aren't refused. Its rows are read under the wrong columns, so a role can become a tool.

**Administrators and findings**

- A role's name is only a guess at its powers. A "Super User" or a "Maintainer" can be removed with
  no successor, and a "Product owner" counts as an administrator who remains. An Admin column mends
  that.
- "root" under two people's names is two accounts, so one can be removed with no successor.
- An unknown status, such as "Licensed", counts as not working. So a removal that wasn't done can be
  reported as Disabled, and a working administrator isn't counted as remaining.
- A peer's suspended account counts as having the tool, so access that only one person can still use
  may look ordinary.
- Access from an old job can look ordinary if its row has no date and another of that account's rows
  was granted since the move. So it can if the move is dated the day after the export, which is
  ignored with no notice.
- A sign-in to an account that wasn't pasted can make its holder's other account look used, unless
  their emails or listed logins tell them apart.
- A review that an older version saved may show an account as both from an old job and kept in a
  batch, since the findings have changed.

**Following up**

- A login that's been given to someone else still matches, so its card shows another person's
  verdict. The card says whose it was.
- An account that goes by its email or name loses its match if its email changes, if "Ek, Bo"
  becomes "Bo Ek", or if the export gains or loses its login column. It then can't be kept again,
  and a removal that wasn't done is only Unclear.
- Emails don't break a tie, so the same happens to one person's two accounts under one login, and to
  two namesakes'.
- A removal can be called Gone while its account is open, if both its login and its holder's name
  have changed, or if it's missing from a partial export. A leaver's name changes in this way when
  they're taken off the staff list, unless the row gives it.
- A renamed tool is another tool, even "Pay roll" for "Payroll", so its removals are Not checked. A
  removal that was Not checked is never followed up again.
- "Keep again" doesn't notice that an account has been switched back on, so it offers one that was
  kept only because it was suspended.

**Saving**

- Closing a signed review erases any pasted lists that have the same rows, whatever their date. So
  looking at last quarter's file can mean pasting this quarter's lists again.
- Half-written notes aren't in a saved file, so they're lost when you close the review.
- The browser has room for about 5 MB. A review of 500 people and 5,000 accounts took 2 MB, or 3.9
  MB with an earlier one and a short note on every verdict. With longer notes, its file may not fit
  back beside its lists. The page then says that it couldn't save, and a reload loses the answers
  given since the file was opened.
- At that size, a verdict takes about a tenth of a second, and rereading the lists after each edit
  takes about half a second.

## The code

Stet's pages are experimental, and `stet doc first page` teaches them.

    stet test       # needs Node 22.15 or later, and Chromium
    stet prove
    stet release    # writes site/dist, for a host that serves index.html at any path

In [site/src](site/src), reading/ turns the lists into people and accounts, rules/ has the review
and its findings, reports/ writes the downloads, and views/ draws the screens. The page's state is
in draft.stet, session.stet and answering.stet. Read the comment on `session.identity` before you
add a question. The tests share company.tests, steps.tests and quarters.tests. Spec functions and
the tests' models repeat the rules on purpose, so that one slip can't change both.

Of Stet's parts, the page uses the look, data_table, dialog, combobox, menus, toasts, tooltips,
shortcuts, uploads, avatar and icons. It leaves out extra/undo, since restoring an old copy could
erase another reviewer's verdict; tabs, since each screen has an address; and panes, since the
queue's list needs no resizing and goes below the card on a phone. The strangers are plain
checkboxes, and not a MultiSelect or a data_table's selection, since the lead has to see them all
and answer for each.
