# Notes

## Rules that always hold

### Who may do what
- A visitor can only sign in, or ask for a link to choose a password. Nobody joins without an invitation.
- A teammate sees every change and its history, who is away when, everyone's days off, who is paused today, and their own share. They enter changes in their own name.
- An author never reviews their own change, and can't name its reviewer.
- Only a change's reviewer finishes it.
- Only its reviewer, or a lead who didn't write it, withdraws a review or hands it back, and a hand-back always has a reason. A waiting change may be withdrawn by its author or any lead.
- Only a lead who didn't write a change lifts a hand-back, by asking its person again. That lifts it only for the person and the change that they chose.
- Only a lead records absences, sees the chart, invites or disables people, says who is on the rota, sets working weeks, and sets the team's time zone. An admin is a lead who also gives out roles.
- Nobody, not even a lead, pauses or resumes anyone else. Nobody pauses on more than two of any seven days in a row.
- Only the leads and the person who is away can read an absence's note.

### Dealing
- A change's weight is divided equally among all the teammates who are present and eligible. None of it is lost, unless every one of them is later recorded as away that day.
- A change goes to whichever of them is furthest below their share. That goes by their *standing*, which is their share, less work taken, less work excused. A tie goes to whoever has waited longest for a review.
- Nobody gathers share from their own change, or for a day when they're away. Nobody is dealt a review, or put in a new division, while they're away, on a day off or paused.
- Someone who is winding down is *passed over* for a medium or large change, both as its reviewer and in its division, if someone who isn't can take it.
- Nobody holds more than three open delayed changes. Someone who holds three has no *room* for another.
- Two changes that arrive together are dealt one after the other, and the second sees the result of the first.

### Moving on
- A review stays with its reviewer until it's withdrawn, or *moves on* to be dealt again. It only moves on when it's handed back or has *lapsed*, which means that its reviewer is away, was away when it was dealt, or has left. A day off, winding down or a pause never by itself moves a review, excuses anything or alters an earlier share.
- Nobody holds an open review that has lapsed, and no change waits while someone can take it. When a new day begins, that's put right at once, or as soon as the server is running again.
- A review is *excused* when it's handed back while its reviewer is winding down. So is one that lapses because they're away, if they were here when it was dealt and haven't left. Being excused leaves them exactly as far from their share as they were. The room that an excused hand-back makes is filled at once, as a deal of its own, which may move that person's standing.

### The records
- Each person's totals are the sums of their shares, of the reviews that they hold or have finished, and of those that they've been excused.
- A finished or withdrawn change stays that way, and history is never rewritten. So a hand-back that's lifted stays in the history and the lead's report.

## Other rules that you'd notice

### Who gets a change
- Anyone on the rota *can take* a change, unless they wrote it, are ruled out for having handed it back, are away, on a day off or paused, or have no room for it. They're *eligible* if they can take it and aren't passed over. If a medium or large one goes to someone who is winding down, its history says so.
- Someone is *winding down* when an absence of theirs begins after today, and no later than the next day of their working week.
- If nobody can take a change, it waits, and those that wait are dealt oldest first.
- A change becomes *delayed* when it's left waiting, lapses, or is excused. That applies from its very next deal, and it stays so.
- A change's weight is divided when it's first dealt, and once more when it's next dealt after being excused, among those who are eligible that day. Each such sharing out is a *division*, and the earlier ones stay. Any other deal only moves the credit for the work, unless absences have taken all the shares of the latest division, which is then made afresh.
- A review counts as taken from the moment that it's dealt. One that moves on or is withdrawn stops counting, both as work taken and as the end of a wait, even if it's excused.
- Someone who has no open or finished review has waited longest. Among several, it's whoever was invited first, going by their latest invitation.
- A newcomer is on the rota once they accept their invitation, and starts even. Someone who is taken off the rota keeps their reviews, and someone whose account is disabled has *left*.

### Changes
- A change can't be edited, since swapping two titles would swap their reviewers. It has to be withdrawn and entered again. Withdrawing takes back all its shares, and all that was excused for it, so it goes to the same person if nothing else has happened.
- A link can't be entered again while a change with exactly that link is open. A link that isn't safe to open, such as one with a user name in it, is shown as plain text.
- Whether a review is excused is judged as it moves on, and later edits to absences don't reopen that. A hand-back while winding down is excused whoever makes it, even if its reviewer is off the rota, and its dialog says so. Nothing is excused for any other move.
- Every hand-back *rules out* its reviewer for that change, and counts in the lead's report. A change that everyone has handed back waits for someone new, or for a lead to ask one of them again, and nobody is mailed.
- While a change waits, its screen lists those who are ruled out. A lead may ask any of them again, including themselves or someone who is away or off the rota, and teammates are told that a lead can. It's refused if the change isn't waiting, or that person isn't ruled out. The history says who asked whom.
- Someone who is asked again gets the change at once if they can take it. Otherwise the lead is told that it's still waiting, nobody is mailed, and it isn't kept for them. Their hand-back stays lifted even if the change goes to someone else first, and they may hand it back and be asked again any number of times.

### Weeks, pauses and absences
- A working week has at least one day, and everyone starts with all seven. An edit applies at once. A lead may set anyone's, including their own, and it's kept if someone is invited again. Earlier weeks aren't kept, so the timeline draws past days off by the current one.
- A pause lasts for the rest of its date, unless it's resumed. If a new time zone changes the date, the pause applies whenever it's that date. Nobody can pause while they're away, off the rota or on a day off.
- A day that someone has paused on counts once, toward the limit and in the lead's report, even if they resumed or were later recorded as away. A refusal gives the first date that the limit allows, even if that's a day off.
- A reviewer may pause as they hand back their own review. If either is refused, neither happens.
- An absence is whole days in the team's time zone, including its first and last. One person's absences can't overlap.
- An absence may be recorded late. The share that its person gathered on those days goes to the others who shared each change, or is dropped if there were none. The reviews that lapse return to them only in their turn, and they keep the credit for what they finished.
- Shortening or removing an absence puts back any share that recording it took away, unless that division has been made afresh since. It gives none for changes that were dealt while it stood.

### Screens and mail
- The desk of someone who is away gives the last of the unbroken run of days away that includes today. Any day between two absences breaks the run, even a day off.
- While a reviewer is on a day off, the next working day that's given for them skips their leave. If the leave comes first, the page also says that the review moves on then.
- The lead's report counts a review, taken or excused, on the day that it was dealt, so a short span leaves out older ones, even if they're still open.
- Teammates don't see the chart, since it says who is next. Its figures aren't secrets, and could be worked out from the history.
- At every width from 390 to 1920 pixels, each row of People shows its whole name, address, badge and week, and its buttons. Text may wrap, and the rows become cards where the table is narrow.
- Two people may have the same name, and anyone can rename themselves. Only the People screen tells them apart.
- A reviewer is mailed when they're dealt a change or it's withdrawn, and an author when it's finished or withdrawn, saying who withdrew it. Nobody is mailed about what they withdrew themselves. "Your turn" isn't sent if the review has left their desk by then.
- When an absence, or a hand-back by someone else, takes a review from its reviewer, they're mailed once, even if the change then waits. The mail says which it was, and that they needn't go on. It isn't sent if their account is disabled by then, or the review has been dealt to them again since. So if mail is held up while it's taken twice, they only hear of the second time.
