# Fair Review Turns

A code review rota for one team. An author enters a change as small, medium or large. Its weight is divided among the teammates who are present and eligible, and it goes to whoever is furthest below their share. Nobody gathers share while away, so nobody has to make up for the changes that were dealt without them. They're excused the reviews that move on when their leave begins, and nobody holds more than three changes that have had to wait. Nobody is dealt anything on their day off, or while they've paused for the day, and someone who is winding down before leave only gets a medium or large change if nobody else can take it. Reviewers finish a review or hand it back, and a lead records absences, sets working weeks and sees how evenly the work has fallen. If a change is left waiting, a lead can ask someone who handed it back again. NOTES.md has the rules.

An author can't name their reviewer, even by asking someone again as a lead, or withdraw a change while it has one. That has two limits:
- Leads are trusted with the rota, the working weeks and the absences, so a lead can still steer their own change by editing those. The history doesn't say who made such an edit.
- An author can still pick their moment, and enter a change when the person they want is next.

## Starting it

    ADMIN_EMAIL=you@example.com ADMIN_PASSWORD=… stet run --watch

Open http://127.0.0.1:8081, sign in, invite your team and set their working weeks under People, and set its time zone under Absences. `stet run` prints the mail that it would send, with each invitation's link, and so does a built server with `SMTP=log`. It needs Node 22.15 or later. Any admin can demote or disable any other.

To check it, run `stet prove --thorough` and `stet test --thorough --scripts`. After changing a saved type, run `stet accept`.

## What's proved, and what isn't

**Proved for every mutation and job,** including any that's added later (src/state.stet, src/rules.stet and src/promises.stet). These are also checked on every save.
- Nobody has share from their own change, or for a day when they're recorded as away, however late that was recorded.
- A weight is divided when its change is first dealt, and once more when it's next dealt after being excused. Earlier divisions stay. Only the latest is made afresh, and only if absences have taken all of its shares.
- A division includes everyone who can still take its change when its transaction ends. For a medium or large change, it may leave out those who are winding down, if it has someone who isn't. It includes nobody who is away, off the rota, on a day off or paused, or who wrote the change or is ruled out for having handed it back.
- A division's shares are equal parts of the weight, apart from a tiny remainder that goes to one person. They leave out only those who have since been recorded as away that day. A withdrawn change has none.
- Each person's totals are the sums of their shares, of the reviews that they hold or have finished, and of those that they've been excused.
- A review is only dealt to someone who is present and on the rota, isn't on a day off or paused, and isn't ruled out for having handed it back. It's never dealt to its author.
- Nobody who is winding down is dealt a medium or large change, or put in its division, if someone who isn't can still take it when the transaction ends. For the moment of the deal itself, see below.
- Nobody pauses on more than two of any seven days in a row, even if a new time zone has moved the date back. A paused day is never removed.
- People only pause and resume themselves, and only for today. Nobody pauses while they're away, off the rota or on a day off.
- Nobody holds more than three open delayed changes. A change becomes delayed just when it's left waiting because nobody can take it, and stays so.
- A review is excused, at its full weight, just when it moves on because its reviewer is away, and they weren't on the day that it was dealt and haven't left. That stays until the change is withdrawn, which takes it back.
- A review stays with its reviewer unless it's handed back or withdrawn, or they're away, were away when it was dealt, or have left.
- No transaction puts an open review with someone who is away, was away when it was dealt, or has left, or makes a change wait that someone could take. That includes edits to the rota, the working weeks, the absences and the time zone, and resuming. Midnight can still do so, but an alarm is set for it, and whatever moves the alarm on has put every such change right.
- A change is entered in its author's name, and keeps its author, title, link and size.
- Only its reviewer finishes it. Nobody withdraws their own change while it has a reviewer, and only that reviewer or a lead does. Only its author or a lead withdraws a waiting one. It then stays finished or withdrawn.
- Only the reviewer, or a lead who isn't the author, hands a review back, and that rules out nobody but the reviewer.
- Only a lead who isn't the author lifts a hand-back, and only from a waiting change. Its history then says that they asked that person, and the others stay ruled out.
- Only a lead says who is on the rota, changes a working week, marks someone as having left, or changes an absence or the time zone.
- Nothing in a change's history is edited or removed, so asking again takes no hand-back out of it. That the lead's report still counts each one is only tested.

**Proved of the functions that decide** (src/dealing.stet, src/ledger.stet, src/access.stet, src/reviews.stet, src/pauses.stet, src/fairness.stet and src/privacy.stet):
- Whenever the ledger saves a new reviewer, they're present and eligible at that moment. So for a medium or large change, they're only winding down if everyone who can take it is. Nobody else who is eligible is further below their share, or is tied and has waited longer. That goes by the day on the turn, which is only checked to be today. A wait is counted from the latest review that the person holds or has finished.
- Moving reviews on and dealing them again leaves someone on leave exactly as far from their share as they were, provided that none of their open reviews was dealt on a day when they were away.
- A deal changes the standing of nobody who isn't eligible, which includes someone who has no room for a delayed change, or is passed over for winding down. No change is dealt while an older one waits that someone could take.
- The check on finishing, handing back and withdrawing lets through just those whom NOTES.md allows.
- Asking again is refused just when the change isn't waiting, that person isn't ruled out by a hand-back, or the caller isn't a lead or wrote the change. It lifts the hand-back of the person and the change that were chosen, and no other.
- The check on pausing lets through just those whom NOTES.md allows, and the date that's worked out for a refusal is the first that the limit allows. Its wording is only tested.
- The days that the lead's report covers cut off no share, review, excused review or paused day in the chosen span. Adding them up, and counting hand-backs, are only tested.
- One function alone opens an absence's note, and only for a lead or the person who is away. Its text makes no difference to what anyone else gets from the five queries that a teammate may call. A new query has to be added to that proof by hand.

**Where the proofs stop:**
- They take the calendar's word for today's date and for when it ends, and trust Stet's store, accounts and jobs. The dates, the alarm going off, and a disabled account being marked as having left are only tested.
- Those about shares and totals say that right books stay right. A new server's are proved right, and a new release checks the rows that it starts on. That check is proved to be enough for the shares. For the totals it's the store's own.
- They don't say that a valid request is accepted in the end, or that an absence or a week is saved as the lead entered it. Those are tested.
- They let a lead remove any teammate's row. It's only tested that this is refused for someone who has joined.
- They judge one transaction at a time. They don't say that an author can't steer a review by several, or that someone's standing stays the same throughout their leave. A withdrawal, or an absence that's recorded late, can still change it.
- The upgrade of older data is only tested.

**Checked on every save, and not proved:** that every review which a transaction dealt went to whoever was due at that point, even if it bypassed the ledger (src/turn_order.stet). That covers the numbers and days of turns, the last tie-break, by invitation, and that a change was divided among just those who were eligible at that point, given who had room for it and who was winding down.

**Only tested:** everything else. That includes simultaneous requests, crashes and lost replies, that each event, each hand-back's reason and the note on winding down gets into the history, that a hand-back and its pause are one step, a reviewer's next working day, that no mutation's reply gives away a note, who may see the chart or an email address, the mail, and all that the page shows. src/model.tests compares the server with a plain model over random histories, in which up to six people join, leave, go away, pause, are asked again, and change their weeks and the time zone. Some begin with a backlog, or with changes that everyone has handed back. src/state.tests breaks each rule on purpose, to see that it's refused.

## Finding your way
Start with src/fair.stet and src/dealing.stet. The code calls someone who is winding down a *reserve* for a medium or large change. src/calendar.stet says who is at work, src/ledger.stet keeps the books, src/access.stet says who may do what, src/rules.stet has what every save must obey, and src/routes.stet lists the files that the page calls. The page starts in site/src/app.stet.

The page uses Stet's look, data table, dialogs, menus, tabs, toasts, tooltips and combobox. The charts and the absence timeline are drawn by hand, since the kit has no part for charts. It leaves out widgets/shortcuts, since a visit is usually one click or one short form.

## Putting it online
For a hosting service, run `stet release --verify --target x86_64-linux-gnu` and then `stet deploy docker`, which adds a Dockerfile and out/backup. Ship everything in out/, and give it these settings. `stet doc DEPLOY BACKUPS` has the rest.
- HOST=0.0.0.0 serves other machines, and PORT is 8080 by default. HOSTS lists the names that people call it by, separated by commas, such as notes.example.com or a router's nas.lan or nas.fritz.box. The server refuses any other, apart from an address or a local name such as localhost.
- STET_BEHIND_PROXY=https says that a proxy in front of it handles TLS. With no proxy, as on a local network, set it to `none`. Passwords and cookies then travel unencrypted.
- DATA is the folder that it saves in, which has to be on a disk that lasts. After the first start, set DATA_THERE=1, so that it won't start empty if that disk is missing. Back it up with `out/backup --from FOLDER --to NEW_FOLDER`, and never with cp.
- ADMIN_EMAIL and ADMIN_PASSWORD add an admin. Use an address that's yours, since its mail can reset the password. If no admin can sign in, a new address adds another.
- SMTP is the mail relay's HOST:PORT, and SMTP_LOGIN is user:password@HOST if it needs a login. MAIL_FROM is the sender's address, and SITE_URL is where a mail's links lead.

Data from a release in which nobody could be asked again opens as it is, and a lead can ask again for the changes that are already waiting. Back it up first, since that release may not open it afterward.

Data from a release that had no working weeks opens as it is, with everyone on all seven days and no pauses. Back it up first, since that release can't open it afterward.

Data from a release that had no excused work is upgraded at the first start, with the same figures. Nothing is excused for earlier moves, and only the changes that are waiting start as delayed. Back it up first, since that release can't open it afterward.
