# Notes

## Open questions

### Where the app falls short of the brief
Please decide these before a release. Every proof permits them, each cure has a cost, and src/open_questions.tests shows them happening.

- **Should a lead be able to steer their own change?** They can take others off the rota for a moment, or record an absence for its reviewer and then remove it. The history doesn't say who did either. It could, or such edits could need a second lead, which a small team may not have.

### What the brief leaves open
Each says what the app does today.

- **Who is "eligible"?** Anyone on the rota, apart from the change's author and whoever has handed it back. There are no areas of expertise, since an author who picked an area that one person knows would be choosing the reviewer.
- **What does each size weigh?** Small is 1 point, medium 3 and large 8.
- **Does handing back cancel your share?** No. The credit for the work moves to the next reviewer, and the shares stay. Otherwise someone could hand back every large change and still look even.
- **May teammates see the chart?** No, since it says who is next, and an author could time a change by it. Each sees their own figures. These aren't secrets: someone patient could work them out from the history.
- **Is a one-day absence enough to move someone's open reviews?** Yes, so that no author waits for a person who is away. They lose the credit for any that they had begun, as they do if a change is withdrawn. Nobody is mailed when an absence or a lead's hand-back takes a review from them.
- **What if everyone hands a change back?** It waits for someone new, however long that takes, and nobody is mailed. The only way to offer it to them again is to withdraw it and enter it afresh. A lead could be allowed to reopen it to everyone.
- **May two people have the same name?** Yes, and anyone can rename themselves. Only the People screen tells them apart, so a lead could record an absence for the wrong one. Names could be made unique.
- **Is there a limit on how much one teammate may enter?** No, since everyone is invited. With 10,000 of the largest changes open, each entry takes a tenth of a second, and a search that's made to be slow takes 16 seconds of a core. Other callers are still served.

## Rules that always hold

### Who may do what
- A visitor sees only the sign-in form. Nobody joins without an invitation.
- A teammate sees every change and its history, who is away when, and their own share. They enter changes in their own name.
- Nobody withdraws their own change while it has a reviewer. Only that reviewer, or a lead who didn't write it, may. A waiting change may be withdrawn by its author or any lead.
- Only a change's reviewer finishes it.
- Only its reviewer, or a lead who didn't write it, hands a review back, and always with a reason.
- Only a lead records absences, sees the chart, invites or disables people, says who is on the rota, and sets the team's time zone.
- An admin is a lead who also gives out roles.
- Only the leads and the person who is away can read an absence's note.

### Dealing
- A change's weight is divided equally among all the teammates who are present and eligible. None of it is lost, unless every one of them is later recorded as away that day.
- A change goes to whichever of them is furthest below their share. That's their share, less work taken, less work excused.
- A tie goes to whoever has waited longest for a review.
- Nobody gathers share for a day when they're away, or is dealt a review while they're away.
- Nobody gathers share from their own change.
- A review stays with its reviewer unless it's handed back or withdrawn, or they're away, were away when it was dealt, or have left.
- Nobody who is away or has left holds an open review, nobody holds one that was dealt while they were away, and no change waits while someone can take it. When a new day begins, that's put right at once, or as soon as the server is running again.
- When a review that was dealt before someone's leave moves on because of it, they stay exactly as far from their share as they were.
- Nobody holds more than three open delayed changes.
- An author never reviews their own change, and can't name its reviewer.
- Two changes that arrive together are dealt one after the other, and the second sees the result of the first.
- Each person's totals are the sums of their shares, of the reviews that they hold or have finished, and of those that they've been excused.
- A finished or withdrawn change stays that way, and history is never rewritten.

## Other rules that you'd notice
- A review counts as taken from the moment that it's dealt. One that's handed back, moved on or withdrawn stops counting, both as work and as the end of a wait.
- Someone who has no open or finished review has waited longest. Among several, it's whoever was invited first, going by their latest invitation.
- A newcomer is on the rota once they accept their invitation, and starts even. The first admin starts off the rota.
- A change can't be edited, since swapping two titles would swap their reviewers. It has to be withdrawn and entered again. Withdrawing takes back all its shares, and all that was excused for it, so it goes to the same person if nothing else has happened.
- A link can't be entered again while a change with exactly that link is open.
- A link that isn't safe to open, such as one with a user name in it, is shown as plain text.
- If nobody can take a change, it waits, and is dealt as soon as someone can, oldest first. A change that has been left waiting is *delayed*, and stays so. Someone who holds three open delayed changes isn't eligible for another, so gathers no share from it. Other changes are dealt to them as usual.
- When a review moves on because its reviewer is away, they're excused its weight. Nothing is excused for a hand-back, a disabled account, or a review that was dealt on a day when they're recorded as away. That's judged when it moves, and later edits to absences don't reopen it.
- A change's weight is divided when it's first dealt, and once more when it's next dealt after being excused, among those who can take it that day. The earlier shares stay. Any other deal leaves the shares alone, unless absences have taken all those of the latest division, which is then made afresh.
- An absence is whole days in the team's time zone, including its first and last. One person's absences can't overlap.
- When someone's absence begins, or their account is disabled, their open reviews are dealt again. Someone who is only taken off the rota keeps theirs.
- An absence may be recorded late. The share that its person gathered on those days goes to the others who shared each change, or is dropped if there were none. Open reviews that they were dealt on those days are dealt again, even if they're back, and return to them only in their turn. They keep the credit for what they finished.
- Shortening or removing an absence puts back any share that recording it took away, unless that division has been made afresh since. It gives none for changes that were dealt while it stood, and brings back no review that someone else now has.
- The lead's report counts a review, taken or excused, on the day that it was dealt, so a short span leaves out older ones, even if they're still open.
- Shares are exact for up to 22 people. With more, the few billionths of a point that don't divide go to one of them.
- A reviewer is mailed when they're dealt a change or it's withdrawn, and an author when it's finished or withdrawn, saying who withdrew it. Nobody is mailed about what they withdrew themselves. "Your turn" isn't sent if the review has left their desk by then.
