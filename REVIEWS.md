# Reviews

These are as they were written. The first review's bugs 1 to 3 have since been fixed, and so have
the second's bugs 1 and 2. Its first two gaps now get a refusal or a notice. The owner has accepted
the other findings as limits.

## 2027-01-08, of cacd38d

I drove the released page in Chromium, with real clicks and keys. I tried "Remove all" from the queue
and the map, with leavers, strangers, administrators, successors and the lead's own accounts; Undo,
double clicks and held keys; two tabs; three quarters in a row; files that were cut short or edited;
markup and formulas in cells; odd dates; the edges of "rare", "idle" and "from an old job"; full
storage; and 5,000 and 20,000 accounts. No proved claim failed, and nothing panicked or was slow.

Below, rows are separated by " / ", and "bo@" is bo@x.example. The lists were exported on
2026-09-30, Ann is the lead, and the staff list is
`Name,Email,Job,Logins,Status / Ann Lee,ann@,Manager / Bo Ek,bo@,Clerk / Cy Oh,cy@,Clerk / Di Fox,di@,Clerk / Ed Ray,ed@,Clerk,,left`.

### Bugs, worst first

**1. A sign-in under an account's exact login is ignored, so idle accounts are ordinary.**

- Accounts: `Email,Login,Tool,Role / bo@,boek77,GitHub,Member / cy@,cyoh,GitHub,Member / di@,dfox,GitHub,Member`.
  Sign-ins: `Login,Tool,Date / boek77,GitHub,2025-01-05 / cyoh,GitHub,2026-09-28 / dfox,GitHub,never`.
- Right: Bo's is "Idle 633 days" and Di's is "Never used". Each sign-in names exactly one account,
  and README.md says that it goes to the account that it names. Bo's does count if a stranger holds
  boek77, or if the staff list has that login too.
- Seen: all three are ignored, with notices such as "No one GitHub account matches boek77", though
  one does. The review starts, Bo's card says "Nothing odd", and "Keep 3 ordinary" is offered.

**2. A sign-in to one account makes another look used, with no notice.**

- Accounts: `Name,Login,Email,Tool,Role,Last sign-in / Bo Ek,bek,bo@,Wiki,Member,2025-01-05 / Bo Ek,,,Wiki,Member,2025-01-05`.
  Sign-ins: `Name,User,Tool,Date / Bo Ek,bo@,Wiki,2026-09-29`.
- Right: the second account stays "Idle 633 days". README.md says that "a sign-in under one pasted
  account's login or email never makes another look used", and this one is under bek's email.
- Seen: bek is "Idle 633 days", and the other isn't idle.
- It also crosses people. With the accounts `Cy Oh,root,cy@,Wiki,Member,2025-01-05 / Bo Ek,bek,,Wiki,Member,2025-01-05`
  under those headings, the sign-in `Login,Email,Tool,Date / root,bo@,Wiki,2026-09-29` makes Bo's
  bek ordinary.

**3. "Keep N ordinary" can give its verdicts in another review.**

- Start a review of `Email,Tool,Role / bo@,Wiki,Member / cy@,Wiki,Member / di@,Wiki,Member`, press
  "Keep 3 ordinary", and leave the question open. In a second tab, close the review, and start one
  with Bank in place of Wiki. Back in the first tab, press "Keep them".
- Right: nothing is kept, since she was asked about the Wiki accounts of a review that's gone.
- Seen: the three Bank accounts are recorded as "Keep, Ann Lee, Kept in a batch.", with no warning.
  The same happens if the second tab opens another quarter's file as Ann.

**4. A large review that fitted in the browser can't be saved once its file comes back.**

- Take the 500 people and 5,000 accounts of site/src/capacity.tests, and an earlier review of them
  with a 63-character note on each verdict. Start the review, save it as a file, and close it, as
  when passing it round. Open the file once 4,990 accounts have such a note, and keep one more. (I
  filled in both files' verdicts by script.)
- Right: it's saved. That's the size and the way of passing a file that README.md gives, and before
  it was closed, the review was saved with all 5,000 accounts kept again.
- Seen: "Your changes couldn't be saved on this device." After a reload there's no review, and the
  verdict given since opening it is lost. With 34-character notes it fits, with 2% to spare.

**5. "Ek, Bo" doesn't match "Bo Ek" from one review to the next.**

- Review `Name,Tool,Role / "Ek, Bo",Wiki,Member / "Oh, Cy",Bank,Member`. Remove Bo's, keep Cy's and
  sign. Follow it up on 2026-12-31 with `Name,Tool,Role / Bo Ek,Wiki,Member / Cy Oh,Bank,Member`.
- Right: Bo's is Still open, and Cy's is offered in "Keep again". README.md says that such a row
  goes by its name, and that matching compares spellings as under People, where "Lee, Ann" is "Ann
  Lee".
- Seen: Bo's is Unclear, and "Keep again" isn't offered.

### For the owner to decide

Each of these follows README.md, and I saw each one happen. They could still hurt.

1. **An outsider with a colleague's name is that colleague, whatever their email.** With
   `Name,Login,Email,Tool,Role / Ed Ray,eray,ed@,Wiki,Member / Ed Ray,edray,ed.ray@auditors.example,Bank,Member`,
   "Remove all 2" removes both, though the ticket says "never another person's". There's no notice,
   and neither the question nor the removal list shows the address. Likewise, bo.ek@agency.example,
   named Bo Ek, is offered in the ordinary batch. Should an unknown address be pointed out?
2. **Two strangers with one name are removed together unless both give an address,** as were "Guest"
   flo (flo@agency.example) and "Guest" gus (no email). The question does show both logins.
3. **A removal that wasn't done can be called Gone.** Ed's Wiki is removed as ed@. Next quarter he's
   off the staff list, and the export has gained logins: `eray,ed@,Wiki,Member`. The record says
   Gone, though that very address is in the row.
4. **Any unknown status means disabled.** A removal that's now "Licensed" is reported as Disabled.
   So is one with an "Active" row and an "Expired" row.
5. **A removal that was Not checked is then forgotten.** If its tool is back a quarter later, the
   account has no "Removal not done", and the record doesn't list the removal.
6. **Teammates' deactivated accounts make access ordinary.** Bo is the only Clerk whose Chat works,
   and his account is offered in the ordinary batch.

I also saw three of README.md's Limits, which the owner has already accepted: "root" under two
names, a second reviewer judging a stranger's account that may be his own, and a quote in an unused
column hiding rows.

## 2027-01-08, of 798ba8d

This is a second look at the same code, where the review above didn't look. Its bugs aren't repeated.

I drove the released page in Chromium. I tried "Logins" cells, people listed twice, several rows for
one account, stacked exports, separators and encodings; the date field by keyboard, a later day (by
a shifted clock), and five time zones and languages; Back, a frozen tab, blocked storage, shortcuts
and focus; a 340-pixel window; and reviews saved by 0af0519, the version before this ticket. For
size, I tried 2,000 movers in one job, 1,000 tools, 5,000 strangers and "Remove all 3000", where the
slowest step took 4 s. In 2,100 random clicks and keys over two tabs, nothing panicked, no verdict
was overwritten, and no batch removed two holders' accounts. I saw no proved claim fail.

The notation, the export date, the lead and the staff list are as above.

### Bugs, worst first

**1. A login with a space can't be listed under "Logins", and its words are taken as logins.**

- Give Bo the "Logins" cell `Bobby Ek`, which is what a chat tool calls him. Accounts:
  `Name,Login,Email,Tool,Role / ,Bobby Ek,,Chat,Member / Bobby Tran,bobby,bobby@agency.example,Bank,Member / ,,bo@,Wiki,Member`.
- Right: Chat is Bo's, and Bank is a stranger's. The page's notice asks for just this ("Bobby Ek
  isn't on the staff list. If that's a colleague, or you, add it there under “Logins”"), and
  README.md says that he goes by each login in that cell. Nobody listed the login "bobby".
- Seen: the same notice stays, and Chat is an "Unknown holder". Ann can pass it to Bo, who keeps it,
  and the record says "No reviewer judged their own access". Bobby Tran's Bank becomes Bo's with no
  notice, and Bo's "Remove all 2" removes it. The cells `"bek, Bobby Ek"` and `bek;Bobby Ek` are
  read the same way, and a row that gives only the name Bobby Ek stays a stranger's too.

**2. The export date changes by itself, if she left it at today's.**

- On 2026-09-30, paste `Email,Tool,Role,Last sign-in / bo@,Wiki,Member,2026-07-10 / cy@,Wiki,Member,2026-09-29 / di@,Wiki,Member,2026-09-29`.
  "Lists exported on" shows 2026-09-30, which is right, so leave it. Start the review, which is "Q3
  2026". On 2026-10-09, open the page, close the review as if to mend a list, and start it again.
- Right: the lists that stayed are still those of 2026-09-30, as they are when the date was typed.
- Seen: the field now has 2026-10-09, and nothing points that out. The review is "Q4 2026", Bo is
  "Idle 91 days" though it was 82, and the statement to sign says "as listed on 2026-10-09". Pasting
  on 30 September and first starting on 1 October also makes it "Q4 2026".

**3. A role that was granted since a move hides an undated one from the old job.**

- Add three Clerks with no accounts to the staff. Job changes: `Email,Old job,Date / bo@,Manager,2026-06-01`.
  Accounts: `Email,Tool,Role,Granted / ann@,Bank,Member / cy@,Bank,Member / di@,Bank,Member / bo@,Bank,Approver / bo@,Bank,Viewer,2026-08-01`.
- Right: Bo's Bank is "From an old job", as it is without the last row, or with 2024-01-05 on the
  Approver row. Nothing says that Approver was granted since the move, and gaining Viewer doesn't
  make it newer.
- Seen: his card has "Approver, Viewer" and "Nothing odd", and it's in "Keep 3 ordinary". The only
  notice is that he's listed twice.

**4. Closing last quarter's review erases this quarter's lists, if their rows haven't changed.**

- Review `Email,Tool,Role / bo@,Wiki,Member / cy@,Wiki,Member / ed@,Wiki,Member`, remove Ed's, sign,
  save and close. Paste the same lists as exported on 2026-12-31, since nobody did the removal, and
  add the file as last quarter's. Then open that file by "Open a saved review" to read it, and close
  it.
- Right: the lists and the added file stay. README.md says that closing leaves them unless the
  review "was made from them", and these are dated three months later.
- Seen: the lists are emptied, and the earlier review is taken off. The question mentioned only
  verdicts. Little is lost, since she can paste them again.

### For the owner to decide

README.md allows each of these, or is silent. I saw each one happen, and they could hurt.

1. **One person who's listed under two addresses is two people, with no notice.** Add
   `Ann Lee,ann.admin@,Manager` to the staff, as a directory's export would. Ann can keep her own
   ann.admin@ account, and she's her own peer: ann@'s Bank is "Nothing odd", since "1 of 1" others
   have it. Should the lead be asked about her namesakes, as she is about strangers?
2. **An email overrules a login that's a colleague's address, with no notice.**
   `Name,Login,Email,Tool,Role / Ann Lee,ann@,bo@,Bank,Member`, where bo@ is a contact address, is
   Bo's account, and Ann can keep it.
3. **"Keep again" doesn't notice that an account has been switched back on.** Bo's Bank was
   Suspended, and kept with "Harmless while suspended". Next quarter it's Active, and it's offered
   as unchanged.
4. **A move that's dated the day after the export is ignored, with no notice.** In bug 3's lists,
   without the last row, a move on 2026-10-01 leaves Bo's Bank ordinary. One on 2026-10-02 gets a
   notice. The first day of a quarter is a likely date for a move.
5. **A second export's headings aren't refused if they lack one of the first's columns.** In
   `Name,Email,Tool,Role / Bo Ek,bo@,Wiki,Member / Email,Tool,Role / cy@,Bank,Admin`, Cy gets a tool
   called "Admin", and Bank isn't reviewed. The only warning is of a stranger called "Email".
6. **Two ways to miss a tool's only administrator,** who's then removed with no successor. The role
   "Super User" isn't one, though "superuser" is. And under `Email,Tool,Role,Notes`, the row
   `bo@,Wiki,Member, Admin,` is read as a Member, and isn't refused for its extra cell.
7. **Half-written notes aren't in the saved file.** Saving, closing and reopening a review, as when
   it's passed round, loses them, and the question on closing doesn't say so.
