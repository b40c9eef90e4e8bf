# Fair Review Turns

A code review rota for one team. An author enters a change as small, medium or large. Its weight is divided among the teammates who are present and eligible, and it goes to whoever is furthest below their share. Nobody gathers share while away, so nobody has to make up for the changes that were dealt without them. They're excused the reviews that move on when their leave begins, or are handed back just before it, and nobody holds more than three changes that have had to wait or have come from a colleague who went. Nobody is dealt anything on their day off, or while they've paused for the day, and someone who is winding down before leave only gets a medium or large change if nobody else can take it. Reviewers finish a review or hand it back, and a lead records absences, sets working weeks and sees how evenly the work has fallen. If a change is left waiting, a lead can ask someone who handed it back again. NOTES.md has the rules.

An author can't name their reviewer, even by asking someone again as a lead, or withdraw a change while it has one. That has two limits:
- Leads are trusted with the rota, the working weeks, the absences and people's accounts, so a lead can still steer their own change by editing those. The history doesn't say who made such an edit.
- An author can still pick their moment, and enter a change when the person they want is next.

Correcting an absence, or recording one late, can still leave someone ahead or behind after leave. Say that four large changes go to Bo and Cy on Monday, so both are even, and Bo's leave is from Tuesday to Friday.
- If the lead enters it from Monday by mistake, his two reviews move on unexcused, and correcting it gives him back only his share. He returns 16 points behind, and is dealt 32 small changes in a row.
- If the lead records on Tuesday that Cy was ill on Monday, Cy's share from that day goes to Bo, who falls 16 points behind while he's away.
- If the lead moves its start back to Monday once it has begun, Bo loses that day's share but stays excused. He returns 16 points ahead.

## Starting it

    ADMIN_EMAIL=you@example.com ADMIN_PASSWORD=… stet run --watch

Open http://127.0.0.1:8081, sign in, invite your team and set their working weeks under People, and set its time zone under Absences. `stet run` prints the mail that it would send, with each invitation's link, and so does a built server with `SMTP=log`. It needs Node 22.15 or later. Any admin can demote or disable any other.

To check it, run `stet prove --thorough` and `stet test --thorough --scripts`. After changing a saved type, run `stet accept`.

## What's proved, and what isn't

A *division* is one sharing out of a change's weight. Someone is *winding down* if their leave begins after today, and by the next day of their working week. A person's *standing* is their share, less the work that they've taken or been excused.

### Proved of every save
These hold for every request and background job, including any that's added later (src/state.stet, src/rules.stet and src/promises.stet). They're checked on every save too.

**Shares**
- Nobody has share from their own change, or for a day when they're recorded as away, however late that was recorded.
- A weight is divided when its change is first dealt, and once more when it's next dealt after being excused. Earlier divisions stay. The latest is only made afresh if absences have taken all of its shares.
- A division includes everyone who can take the change. For a medium or large one, it may leave out those who are winding down, if it has someone who isn't.
- A division's shares are equal, apart from a tiny remainder that goes to one person. They leave out only those who have since been recorded as away that day. A withdrawn change has none.
- Each person's totals are the sums of their shares, of the reviews that they hold or have finished, and of those that they've been excused.

**Reviews**
- Nobody is dealt a change, or put in its division, if they wrote it or are ruled out for having handed it back. Nor is anyone who is away, off the rota, on a day off or paused.
- Nobody who is winding down is dealt a medium or large change, or put in its division, if someone who isn't can take it.
- Nobody holds more than three open delayed changes. A change becomes *delayed* just when it's left waiting because nobody can take it, or leaves its reviewer because of an absence, their having left or an excused hand-back. It stays so.
- A review stays with its reviewer unless it's handed back or withdrawn, or they're away, were away when it was dealt, or have left.
- No save puts an open review with such a person, or makes a change wait that someone could take. A new day can bring either about, so an alarm is set for midnight, and isn't moved on until every change has been put right.
- A review that moves on because its reviewer is away is excused in full, unless they were away on the day that it was dealt, or have left. So is one that's handed back while they're winding down. Nothing else is excused, and only withdrawing the change takes it back.
- A hand-back while winding down leaves its reviewer's standing as it was. That leaves out a save that may deal something else too: when a delayed review is handed back while another change waits that they could take with the room (see NOTES.md), or just after midnight, before the new day's deals.
- A change is entered in its author's name, and keeps its author, title, link and size. Once it's finished or withdrawn, it stays so.
- No event in a change's history is edited or removed, so asking again takes no hand-back out of it. The names in it do change if people rename themselves.

**Who may do what**
- Only its reviewer finishes a review.
- Only its reviewer, or a lead who isn't its author, withdraws a review or hands it back. Handing back rules out nobody but that reviewer.
- Only its author or a lead withdraws a waiting change.
- Only a lead who isn't the author lifts a hand-back, and only from a waiting change. Its history then says that they asked that person, and the others stay ruled out.
- Only a lead says who is on the rota, changes a working week, marks someone as having left, or changes an absence or the time zone.
- People only pause and resume themselves, and only for today. Nobody pauses while they're away, off the rota or on a day off.
- Nobody pauses on more than two of any seven days in a row, even if a new time zone has moved the date back. A paused day is never removed.

### Proved of today's code
These are about particular functions, so new code could go around them (src/dealing.stet, src/ledger.stet, src/access.stet, src/reviews.stet, src/pauses.stet, src/desk.stet, src/fairness.stet and src/privacy.stet).
- A review goes to someone who is present and eligible at that moment, and furthest below their share. An exact tie goes to whoever has waited longest since the latest review that they hold or have finished. With more than 22 reviewers, a division's tiny remainder can decide what should have been a tie.
- No change is dealt while an older one waits that someone could take.
- A deal changes nobody's standing unless they're eligible for it. That spares someone who has no room for a delayed change, or is passed over for winding down.
- When someone's reviews move on at their leave, their standing stays the same, so long as none of those was dealt on a day when they were away.
- Finishing, handing back, withdrawing and pausing are allowed to just those whom NOTES.md allows. The date that's worked out for a refused pause is the first that the limit allows.
- Asking again is refused just when the change isn't waiting, that person isn't ruled out by a hand-back, or the caller isn't a lead or wrote the change. It lifts the hand-back that was chosen, and no other.
- The end of leave that's sent to someone's desk is the last of the unbroken run of days away that includes today. There's none if they aren't away today.
- The lead's report starts early enough to cover every share, review, excused review and paused day in the chosen span, counting back from the report's last day. It's only tested that it ends today, leaves out what's older, and adds up its figures, including each hand-back.
- An absence's note is only opened for a lead or the person whom it's saved for. Its text makes no difference to what anyone else gets from the five queries that a teammate may call. It's only tested that it's saved for the person who is away, and a new query has to be added to the proof by hand.

### Checked on every save, and not proved
Every review went to whoever was due, and every division was among just those who were eligible, at the moment of that deal (src/turn_order.stet). This also covers the last tie-break, by invitation, and that deals are numbered in order and dated today.

### Where the proofs stop
- They judge one save at a time. So they don't say that an author can't steer a review in several steps, or that someone's standing stays the same throughout their leave. A withdrawal, or anyone's absence that's recorded late, can still change it, as in the examples at the top.
- One save may deal several changes, and so fill someone's room for delayed ones. The rules on every save go by who can still take a change when that save ends.
- They take today's date on trust, along with Stet's store, accounts and jobs. The dates, the alarm going off, and a disabled account being marked as having left are only tested. So is who may invite people or make someone a lead.
- They say that shares and totals which are right stay right. A new server's are proved right. A new release checks those that it starts on, and for the shares that check is proved to be enough. The upgrade of older data is only tested.
- They don't say that a valid request is saved in the end, or that an absence or a week is saved as the lead entered it. Those are tested.
- They let a lead remove anyone from the team's records. It's only tested that this is refused for someone who has joined.

### Only tested
Everything else is only tested, including:
- simultaneous requests, crashes and lost replies
- that each event gets into the history, with a hand-back's reason or the note on winding down
- that someone who is asked again is the one who gets the change, and that a hand-back and its pause are one step
- who may see the chart or an email address, and that no reply to a save gives away a note
- a reviewer's next working day, the wording of refusals, the mail, and all that the page shows.

src/model.tests compares the server with a plain model over random histories, in which up to six people join, leave, go away, pause, are asked again, and change their weeks and the time zone. Some begin with a backlog, with changes that everyone has handed back, or on the eve of someone's leave. The model also says who is mailed that a review was taken from them. src/people_screen.tests checks in Chromium that nothing on People is cut off, at every 17th width from 390 to 1920 pixels. src/state.tests breaks each rule on purpose, to see that it's refused.

## Finding your way
Start with src/fair.stet and src/dealing.stet. src/calendar.stet says who is at work, src/ledger.stet keeps the books, src/access.stet says who may do what, src/rules.stet has what every save must obey, and src/routes.stet lists the files that the page calls. The page starts in site/src/app.stet.

The page uses Stet's look, data table, dialogs, menus, tabs, toasts, tooltips and combobox. The charts and the absence timeline are drawn by hand, since the kit has no part for charts. It leaves out widgets/shortcuts, since a visit is usually one click or one short form.

## Putting it online
For a hosting service, run `stet release --verify --target x86_64-linux-gnu` and then `stet deploy docker`, which adds a Dockerfile and out/backup. Ship everything in out/, and give it these settings. `stet doc DEPLOY BACKUPS` has the rest.
- HOST=0.0.0.0 serves other machines, and PORT is 8080 by default. HOSTS lists the names that people call it by, separated by commas, such as notes.example.com or a router's nas.lan or nas.fritz.box. The server refuses any other, apart from an address or a local name such as localhost.
- STET_BEHIND_PROXY=https says that a proxy in front of it handles TLS. With no proxy, as on a local network, set it to `none`. Passwords and cookies then travel unencrypted.
- DATA is the folder that it saves in, which has to be on a disk that lasts. After the first start, set DATA_THERE=1, so that it won't start empty if that disk is missing. Back it up with `out/backup --from FOLDER --to NEW_FOLDER`, and never with cp.
- ADMIN_EMAIL and ADMIN_PASSWORD add an admin. Use an address that's yours, since its mail can reset the password. If no admin can sign in, a new address adds another.
- SMTP is the mail relay's HOST:PORT, and SMTP_LOGIN is user:password@HOST if it needs a login. MAIL_FROM is the sender's address, and SITE_URL is where a mail's links lead.

Data from a release that excused no hand-backs opens as it is, with the same figures. Nothing is excused, delayed or mailed for earlier moves. If you go back to that release, it can't send any waiting mail about a review that was taken.

Data from a release in which nobody could be asked again opens as it is, and a lead can ask again for the changes that are already waiting. Back it up first, since that release may not open it afterward.

Data from a release that had no working weeks opens as it is, with everyone on all seven days and no pauses. Back it up first, since that release can't open it afterward.

Data from a release that had no excused work is upgraded at the first start, with the same figures. Nothing is excused for earlier moves, and only the changes that are waiting start as delayed. Back it up first, since that release can't open it afterward.
