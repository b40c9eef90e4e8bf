# Reviews

## 2027-01-08, at 451283d
I found two bugs, both in what a screen shows. I found no lost data, and no deal that breaks NOTES.md's rules in a team of up to 22.

### Bugs
**1. People hides that someone is only invited, and can show the wrong working week.**
- *Input:* in a window 1280 pixels wide, invite Maria Fernandez, maria.fernandez@example.com, and don't accept.
- *Right answer:* her row says "Invited", as it does for di@example.com. She's dealt nothing until she accepts, and no other screen says that she hasn't.
- *What it did:* the badge is cut off whole, with no ellipsis or tooltip. She looks like any other member, with "On the rota" switched on. "Disabled" is lost the same way for jonathan.whitfield@example.com. For christopher.anderson@eng.example.com, the badge is lost even at 1920 pixels.
- *Also:* give Ann Monday to Saturday, and look at 1024 pixels. Her week should end in "Sat". It reads "Mon, Tue, Wed, Thu, Fri", like that of someone who has Saturday off.

**2. The list of absences can hide rows, with no way to page to them.** This one is small.
- *Input:* record 26 absences. Under Absences, set "Rows per page" to 10, and then remove one.
- *Right answer:* all 25 can still be reached, since this list is the only place to edit or remove one.
- *What it did:* it shows 10 rows, and the pager and the count disappear, so the other 15 seem to be gone. They're still saved.

### For the owner to decide
README.md or NOTES.md allows each of these, but each could hurt someone. Figures are share / taken / excused.

1. **Someone can still come back from leave to a backlog.** Ann enters four large changes on day 1, so Bo and Cy each have 16 / 16 / 0. Bo is away on days 2 to 5. In each of these cases, he comes back to 32 small changes in a row:
   - He hands both reviews back before he goes, and has 16 / 0 / 0. If he had sat on them, he'd have come back even.
   - On day 1 the lead enters his leave as days 1 to 5 by mistake, and corrects it at once. He has 16 / 0 / 0.
   - On day 2 the lead records that Cy was ill on day 1. Bo, who is away by then, has 32 / 0 / 16.
2. **Moving an absence's start back can credit someone for nothing.** Start as above, and on day 2 change Bo's leave to days 1 to 5. He has 0 / 0 / 16, and when he's back, Cy gets 32 small changes in a row.
3. **With 23 reviewers, a tie can go to the wrong person.** A lead who is off the rota enters a small change, and the first person who was invited hands it back to the second. After 22 more small ones, everyone has 1 / 1 / 0, and the second has waited longest. SPEC.md gives the next change to them. It went to the first, who gets every remainder, and so was "furthest below their share" by under two millionths of a point.
4. **An author can still steer their change.** Ann's large change would go to Bo, but if she enters a small one first, it goes to Cy. A lead who is the author can also disable their reviewer and enable them again. The review moves on, and its history says only that the reviewer "had left".
5. **Asking someone who has left promises a deal that won't come.** Bo and Cy hand a change back, and Bo is disabled. The lead is still offered Bo, and is then told that he "can't take it just now", and that it will be dealt as soon as anyone can. Nobody can, until Cy is asked or the team changes.

NOTES.md's open question, on a lead who wrote the change, also stands.

### What I tried
All of this was on the built server, apart from items 1 and 2 just above, which were scenes.
- 100 random histories of up to 250 steps, against a model of my own that was written from NOTES.md. They had hand-backs, asking again, late and edited absences, pauses, weeks, disabled accounts and kills. The date moved by a day at most, by changing the time zone, so they didn't reach the limit on pauses.
- Strangers, teammates making a lead's calls, 20 calls at once, a repeat after a kill, and inviting an address that's taken or disabled.
- A real midnight with a desk open, each of the 598 time zones, and absences in the years 1 and 9999.
- A mail relay that refuses or defers one person's mail. The others' mail wasn't held up.
- Data from the release before excused work (fb8e110), with mail still queued. It opened with the same figures and history.
- 23 reviewers, 920 absences and 5,000 open changes. Entering a change took 0.05 s, or 0.35 s when they were all waiting. The slowest edit that I timed was an absence, at 3.8 s.
- In Chromium, from 390 to 1920 pixels wide: double clicks, stale and canceled dialogs, long and odd text, bad addresses, and other languages. The ticket's two screen fixes hold.

## 2027-01-08, second review, at 8fa5d2b
I looked where the first review didn't. I found two small bugs, both in what a screen shows. I found no lost data, and no deal or figure that breaks NOTES.md's rules. The code hasn't changed since the first review, so its findings still stand.

### Bugs
**1. The desk gives the wrong end for leave that's recorded in two parts.**
- *Input:* on January 8, record Bo as away on January 8 to 10, and again on January 11 to 17, as when a holiday follows an illness. Open his desk.
- *Right answer:* he's away through January 17, and gathers no share and is dealt nothing until then.
- *What it did:* it says "You're away through Jan 10, 2027. Until then you gather no share and aren't dealt reviews." So he's told that he's back a week early, and may think that the second part wasn't recorded.

**2. Names that begin with an accented letter are sorted after Z.**
- *Input:* Ann, Émile, Özlem and Zoe each enter a change. Under Changes, sort by Author.
- *Right answer:* Ann, Émile, Özlem, Zoe, which is how People lists them.
- *What it did:* Ann, Zoe, Émile, Özlem. The absence timeline and the "Who is away?" list have that order too.

### For the owner to decide
README.md or NOTES.md allows each of these, but each could hurt someone. Ann is the author, Bo and Cy review, and figures are share / taken / excused.

1. **Someone can come back from leave to all of a colleague's open reviews.** Bo is away on days 1 to 5, and Cy from day 6. Ann enters ten large changes on day 1, and Cy still holds them when his leave begins. As day 6 begins, Bo is dealt all ten, with ten mails. The limit of three doesn't apply, since they never waited. Bo's standing is even, but it's the backlog that SPEC.md wants to spare him.
2. **A change that has waited can be overtaken without limit.** Bo and Cy work Monday to Friday, and Ann enters seven small changes on Saturday. On Monday they get three each, and leave those open. That week they're dealt 20 newer changes, and finish them, while the seventh still has no reviewer.
3. **An absence for the wrong person can't be undone, and they aren't told.** Bo and Cy each hold two large reviews from day 1. On day 2 the lead records Bo as away that day by mistake, and removes it at once. Cy now has all four, at 32 / 32 / 0, and Bo stays excused, at 16 / 0 / 16. Bo isn't mailed, so he may go on with reviews that are now Cy's.
4. **A reviewer can get rid of a review with no reason, by withdrawing it.** Bo withdraws Ann's large change. He's back at 0 / 0 / 0, and the lead's report counts nothing against him. Ann is mailed, and has to enter it again.
5. **The lead can't tell two people of one name apart when recording an absence.** Ann renames herself Cy, and "Who is away?" then offers "Cy" and "Cy". Picking the wrong one leads to item 3.
6. **An absence that covers very many changes is slow to save, and is then refused.** With 20 reviewers and 10,000 changes on its days, editing just its note took 9 s, and nobody else can save meanwhile. With 20,000, the edit was refused for needing too much CPU time, though removing the absence worked. With 40,000, it couldn't be recorded. It would take a busy team and a very long leave, or a mistyped year.

### What I tried
The long histories and items 1 to 4 just above were scenes. The rest was on the built server.
- 12 random histories of 800 steps and about ten months each, in 12 time zones, including some whose clocks change at midnight. I compared them with a model of my own, on every deal that a reply named, 70 refusals at the limit on pauses with their dates, and 699 reports over all four spans with their trend lines.
- 40,000 finished changes among 20 people. The report took 0.2 s, a search 0.06 s and a restart 2.4 s.
- Accounts: a lead inviting a pending lead or admin again, a disabled person's link, odd addresses, ADMIN_EMAIL set to a member's address, a new password, and being demoted or disabled with a screen open.
- In Chromium: two leads editing one absence or week, rows that change under an open dialog, searching, filtering and paging Changes, odd links to code, signing in from a mail's link, two tabs, dark mode, and browsers far from the team's time zone.
- Mail for titles with control characters, wrong or missing mail settings, DATA_THERE, plain HTTP on a local name, and entering a change while the server is down.
- Data from the releases before working weeks (5370c47) and before asking again (03c6c7d), with a tab left open across the upgrade.
- A second server on the same data, and a journal that's cut short, empty or damaged. Each was refused, or logged if only its last line was torn.

I couldn't try README.md's Docker and backup steps, or the verifying in `stet release --verify`, since this toolchain lacks the tools for them.
