# Reviews

## 2027-01-08, of cacd38d

I drove the released page in Chromium, with real clicks and keys. I tried "Remove all" from the queue
and the map, with leavers, strangers, administrators, successors and the lead's own accounts; Undo,
double clicks and held keys; two tabs; three quarters in a row; files that were cut short or edited;
markup and formulas in cells; odd dates; the edges of "rare", "idle" and "from an old job"; full
storage; and 5,000 and 20,000 accounts. No proved claim failed, and nothing panicked or was slow.

Below, rows are separated by " / ", and "bo@" is bo@x.example. The lists were exported on
2026-09-30, Ann is the lead, and the staff list is
`Name,Email,Job,Logins,Status / Ann Lee,ann@,Manager / Bo Ek,bo@,Clerk / Cy Oh,cy@,Clerk / Di Fox,di@,Clerk / Ed Ray,ed@,Clerk,,left`.

### Bugs, worst first

**1. A sign-in under an account's exact login is ignored, so idle accounts are ordinary.**

- Accounts: `Email,Login,Tool,Role / bo@,boek77,GitHub,Member / cy@,cyoh,GitHub,Member / di@,dfox,GitHub,Member`.
  Sign-ins: `Login,Tool,Date / boek77,GitHub,2025-01-05 / cyoh,GitHub,2026-09-28 / dfox,GitHub,never`.
- Right: Bo's is "Idle 633 days" and Di's is "Never used". Each sign-in names exactly one account,
  and README.md says that it goes to the account that it names. Bo's does count if a stranger holds
  boek77, or if the staff list has that login too.
- Seen: all three are ignored, with notices such as "No one GitHub account matches boek77", though
  one does. The review starts, Bo's card says "Nothing odd", and "Keep 3 ordinary" is offered.

**2. A sign-in to one account makes another look used, with no notice.**

- Accounts: `Name,Login,Email,Tool,Role,Last sign-in / Bo Ek,bek,bo@,Wiki,Member,2025-01-05 / Bo Ek,,,Wiki,Member,2025-01-05`.
  Sign-ins: `Name,User,Tool,Date / Bo Ek,bo@,Wiki,2026-09-29`.
- Right: the second account stays "Idle 633 days". README.md says that "a sign-in under one pasted
  account's login or email never makes another look used", and this one is under bek's email.
- Seen: bek is "Idle 633 days", and the other isn't idle.
- It also crosses people. With the accounts `Cy Oh,root,cy@,Wiki,Member,2025-01-05 / Bo Ek,bek,,Wiki,Member,2025-01-05`
  under those headings, the sign-in `Login,Email,Tool,Date / root,bo@,Wiki,2026-09-29` makes Bo's
  bek ordinary.

**3. "Keep N ordinary" can give its verdicts in another review.**

- Start a review of `Email,Tool,Role / bo@,Wiki,Member / cy@,Wiki,Member / di@,Wiki,Member`, press
  "Keep 3 ordinary", and leave the question open. In a second tab, close the review, and start one
  with Bank in place of Wiki. Back in the first tab, press "Keep them".
- Right: nothing is kept, since she was asked about the Wiki accounts of a review that's gone.
- Seen: the three Bank accounts are recorded as "Keep, Ann Lee, Kept in a batch.", with no warning.
  The same happens if the second tab opens another quarter's file as Ann.

**4. A large review that fitted in the browser can't be saved once its file comes back.**

- Take the 500 people and 5,000 accounts of site/src/capacity.tests, and an earlier review of them
  with a 63-character note on each verdict. Start the review, save it as a file, and close it, as
  when passing it round. Open the file once 4,990 accounts have such a note, and keep one more. (I
  filled in both files' verdicts by script.)
- Right: it's saved. That's the size and the way of passing a file that README.md gives, and before
  it was closed, the review was saved with all 5,000 accounts kept again.
- Seen: "Your changes couldn't be saved on this device." After a reload there's no review, and the
  verdict given since opening it is lost. With 34-character notes it fits, with 2% to spare.

**5. "Ek, Bo" doesn't match "Bo Ek" from one review to the next.**

- Review `Name,Tool,Role / "Ek, Bo",Wiki,Member / "Oh, Cy",Bank,Member`. Remove Bo's, keep Cy's and
  sign. Follow it up on 2026-12-31 with `Name,Tool,Role / Bo Ek,Wiki,Member / Cy Oh,Bank,Member`.
- Right: Bo's is Still open, and Cy's is offered in "Keep again". README.md says that such a row
  goes by its name, and that matching compares spellings as under People, where "Lee, Ann" is "Ann
  Lee".
- Seen: Bo's is Unclear, and "Keep again" isn't offered.

### For the owner to decide

Each of these follows README.md, and I saw each one happen. They could still hurt.

1. **An outsider with a colleague's name is that colleague, whatever their email.** With
   `Name,Login,Email,Tool,Role / Ed Ray,eray,ed@,Wiki,Member / Ed Ray,edray,ed.ray@auditors.example,Bank,Member`,
   "Remove all 2" removes both, though the ticket says "never another person's". There's no notice,
   and neither the question nor the removal list shows the address. Likewise, bo.ek@agency.example,
   named Bo Ek, is offered in the ordinary batch. Should an unknown address be pointed out?
2. **Two strangers with one name are removed together unless both give an address,** as were "Guest"
   flo (flo@agency.example) and "Guest" gus (no email). The question does show both logins.
3. **A removal that wasn't done can be called Gone.** Ed's Wiki is removed as ed@. Next quarter he's
   off the staff list, and the export has gained logins: `eray,ed@,Wiki,Member`. The record says
   Gone, though that very address is in the row.
4. **Any unknown status means disabled.** A removal that's now "Licensed" is reported as Disabled.
   So is one with an "Active" row and an "Expired" row.
5. **A removal that was Not checked is then forgotten.** If its tool is back a quarter later, the
   account has no "Removal not done", and the record doesn't list the removal.
6. **Teammates' deactivated accounts make access ordinary.** Bo is the only Clerk whose Chat works,
   and his account is offered in the ordinary batch.

I also saw three of README.md's Limits, which the owner has already accepted: "root" under two
names, a second reviewer judging a stranger's account that may be his own, and a quote in an unused
column hiding rows.
