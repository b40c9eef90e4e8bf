# Notes

## Open questions
- Should someone who hands a review back while winding down be dealt another in its place? If they held three delayed changes, handing one back makes room, and no change may wait while someone can take it. So they're dealt the next one that's waiting, at once. If its weight is already divided, as after an ordinary hand-back, that deal moves their standing by its weight, in their favor. The hand-back itself moves nothing.

## Rules that always hold

### Who may do what
- A visitor sees only the sign-in form. Nobody joins without an invitation.
- A teammate sees every change and its history, who is away when, everyone's days off, who is paused today, and their own share. They enter changes in their own name.
- Nobody withdraws their own change while it has a reviewer. Only that reviewer, or a lead who didn't write it, may. A waiting change may be withdrawn by its author or any lead.
- Only a change's reviewer finishes it.
- Only its reviewer, or a lead who didn't write it, hands a review back, and always with a reason.
- Only a lead who didn't write a change lifts a hand-back, by asking its person again. That lifts it only for the person and the change that they chose.
- Only a lead records absences, sees the chart, invites or disables people, says who is on the rota, sets working weeks, and sets the team's time zone.
- Nobody, not even a lead, pauses or resumes anyone else.
- An admin is a lead who also gives out roles.
- Only the leads and the person who is away can read an absence's note.

### Dealing
- A change's weight is divided equally among all the teammates who are present and eligible. None of it is lost, unless every one of them is later recorded as away that day.
- A change goes to whichever of them is furthest below their share. That's their share, less work taken, less work excused.
- A tie goes to whoever has waited longest for a review.
- Nobody gathers share for a day when they're away, or is dealt a review while they're away.
- Nobody is dealt a review, or put in a new division, on their day off or while paused.
- Nobody who is winding down is dealt a medium or large change that someone who isn't could take.
- Nobody pauses on more than two of any seven days in a row.
- A day off, winding down or a pause never moves an open review, excuses anything or alters an earlier share.
- Nobody gathers share from their own change.
- A review stays with its reviewer unless it's handed back or withdrawn, or they're away, were away when it was dealt, or have left.
- Nobody who is away or has left holds an open review, nobody holds one that was dealt while they were away, and no change waits while someone can take it. When a new day begins, that's put right at once, or as soon as the server is running again.
- When a review that was dealt before someone's leave moves on because of it, they stay exactly as far from their share as they were.
- Handing a review back while winding down leaves its reviewer exactly as far from their share as they were.
- Nobody holds more than three open delayed changes, including those that came from an absent colleague.
- An author never reviews their own change, and can't name its reviewer.
- Two changes that arrive together are dealt one after the other, and the second sees the result of the first.
- Each person's totals are the sums of their shares, of the reviews that they hold or have finished, and of those that they've been excused.
- A finished or withdrawn change stays that way, and history is never rewritten.
- Asking again removes no hand-back from the history or the lead's report.

## Other rules that you'd notice
- Small is 1 point, medium 3 and large 8.
- Anyone on the rota is eligible, apart from the change's author, whoever has handed it back and hasn't been asked again since, whoever is on a day off or paused, and whoever has no room for it (see *delayed*, below). There are no areas of expertise.
- A working week has at least one day, and everyone starts with all seven. An edit applies at once. A lead may set anyone's, including their own, and it's kept if someone is invited again. Earlier weeks aren't kept, so the timeline draws past days off by the current one.
- Someone is *winding down* when an absence of theirs begins after today, and no later than the next day of their working week. They're eligible for a medium or large change, and share in it, only if nobody who isn't winding down can take it at that moment. Its history then says so.
- A pause lasts for the rest of its date, unless it's resumed. If a new time zone changes the date, the pause applies whenever it's that date. Nobody can pause while they're away, off the rota or on a day off.
- A day that someone has paused on counts once, toward the limit and in the lead's report, even if they resumed or were later recorded as away. A refusal gives the first date that the limit allows, even if that's a day off.
- A reviewer may pause as they hand back their own review. If either is refused, neither happens.
- On a day off or while paused, someone may still enter, finish, hand back or withdraw a change.
- While a reviewer is on a day off, the next working day that's given for them skips their leave. If the leave comes first, the page also says that the review moves on then.
- Handing back moves the credit for the work to the next reviewer, and the shares stay.
- A change that everyone has handed back waits for someone new, or for a lead to ask one of them again, and nobody is mailed.
- While a change waits, its screen lists those who are ruled out for having handed it back. A lead may ask any of them again, including themselves or someone who is away, off the rota or has left. Teammates are told that a lead can. It's refused if the change isn't waiting, or that person isn't ruled out by a hand-back.
- Someone who is asked again gets the change at once if they can take it, as in any deal after a hand-back. Otherwise the lead is told that it's still waiting, nobody is mailed, and it isn't kept for them: it's dealt by the usual rules, and the lead may ask someone else. The history says who asked whom.
- A hand-back stays lifted, even if the change goes to someone else first. Its person may hand it back once more, and be asked again after that.
- A review counts as taken from the moment that it's dealt. One that's handed back, moved on or withdrawn stops counting, both as work taken and as the end of a wait, even if it's excused.
- Someone who has no open or finished review has waited longest. Among several, it's whoever was invited first, going by their latest invitation.
- A newcomer is on the rota once they accept their invitation, and starts even. The first admin starts off the rota.
- A change can't be edited, since swapping two titles would swap their reviewers. It has to be withdrawn and entered again. Withdrawing takes back all its shares, and all that was excused for it, so it goes to the same person if nothing else has happened.
- A link can't be entered again while a change with exactly that link is open.
- A link that isn't safe to open, such as one with a user name in it, is shown as plain text.
- If nobody can take a change, it waits, and is dealt as soon as someone can, oldest first.
- A change becomes *delayed* when it's left waiting, or leaves its reviewer because of an absence or a disabled account, or by an excused hand-back. That applies from its very next deal, and it stays so. Someone who holds three open delayed changes isn't eligible for another, so gathers no share from it. Other changes are dealt to them as usual.
- When a review moves on because its reviewer is away, they're excused its weight. So they are when it's handed back while they're winding down, by them or a lead, even if they're off the rota. That still needs a reason, rules them out, and counts as a hand-back in the report. The dialog says so if a hand-back will be excused. Nothing is excused for any other hand-back, a disabled account, or a review that was dealt on a day when they're recorded as away. That's judged when it moves, and later edits to absences don't reopen it.
- A change's weight is divided when it's first dealt, and once more when it's next dealt after being excused, among those who can take it that day. The earlier shares stay. Any other deal leaves the shares alone, unless absences have taken all those of the latest division, which is then made afresh.
- An absence is whole days in the team's time zone, including its first and last. One person's absences can't overlap. Their desk gives the last of the unbroken run of days away that includes today. Any day between two absences breaks the run, even a day off, and they're still listed and edited separately.
- When someone's absence begins, however short it is, or their account is disabled, their open reviews are dealt again, as soon as someone has room. Someone who is only taken off the rota keeps theirs.
- An absence may be recorded late. The share that its person gathered on those days goes to the others who shared each change, or is dropped if there were none. Open reviews that they were dealt on those days are dealt again, even if they're back, and return to them only in their turn. They keep the credit for what they finished.
- Shortening or removing an absence puts back any share that recording it took away, unless that division has been made afresh since. It gives none for changes that were dealt while it stood, and brings back no review that someone else now has.
- The lead's report counts a review, taken or excused, on the day that it was dealt, so a short span leaves out older ones, even if they're still open.
- Shares are exact for up to 22 people. With more, the few billionths of a point that don't divide go to one of them.
- A reviewer is mailed when they're dealt a change or it's withdrawn, and an author when it's finished or withdrawn, saying who withdrew it. Nobody is mailed about what they withdrew themselves. "Your turn" isn't sent if the review has left their desk by then.
- When an absence, or a hand-back by someone else, takes a review from its reviewer, they're mailed once, even if the change then waits. The mail says which it was, and that they needn't go on. It isn't sent if their account is disabled by then, or the review has been dealt to them again since. So if mail is held up while it's taken twice, they only hear of the second time.
- Teammates don't see the chart, since it says who is next. Its figures aren't secrets, and could be worked out from the history.
- At every width from 390 to 1920 pixels, each row of People shows its whole name, address, badge and week, and its buttons. Text may wrap, and the rows become cards where the table is narrow.
- Two people may have the same name, and anyone can rename themselves. Only the People screen tells them apart.
- There's no limit on how much a teammate may enter.
