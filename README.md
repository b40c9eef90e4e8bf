# Fair Review Turns

Fair Review Turns is a web app that decides whose turn it is to review code. It's for one team that wants its reviews spread evenly, and doesn't want anyone to come back from leave to a backlog.

An author enters a change and says whether it's small, medium or large, which counts as 1, 3 or 8 points. The app shares those points equally among the teammates who could review it that day, and deals the change to whichever of them is furthest below their share. That person finishes the review, or hands it back with a reason. Nobody gathers share while they're away, so they have nothing to make up when they return. A lead records absences and working weeks, and has a chart of how evenly the work has fallen.

NOTES.md has the rules in full, and explains terms such as *winding down*, *excused* and *delayed*.

## Dealing your first changes

You need Stet, and Node 22.15 or later. Start the server from this folder:

    ADMIN_EMAIL=admin@example.com ADMIN_PASSWORD=a-password stet run

1. When it prints "ready 8080", open http://127.0.0.1:8080, and sign in with that address and password. You're the team's first lead, and you start off the rota, so you won't be dealt any reviews.
2. Under **People**, press **Invite someone**, and invite Ann at ann@example.com. Then invite Bo at bo@example.com, and Cy at cy@example.com, in that order.
3. The server prints each invitation in your terminal instead of mailing it. Open each of the three links, and set a password for that person. After the last, press **Sign in with it**, and sign in as Ann.
4. On her desk, under **Ask for a review**, type "Rewrite billing", choose **Large** and press **Find a reviewer**. The page says "#1 goes to Bo."
5. Enter "Fix a typo" in the same way, as **Small**. The page says "#2 goes to Cy."
6. Press a change's title to see who shares its points, and why it went where it did. For the first, it says "Tied with others who had no open or finished review, and was invited first." For the second, it says "Furthest below their share, of the 2 who could take it."

Ann can't review her own changes, so Bo and Cy have shared all 9 points. If you sign in as the lead again and open **Fairness**, you'll see these figures.

| Name | Fair share | Work taken | All-time standing |
|-|-|-|-|
| Cy | 4.5 | 1 | 3.5 below |
| Ann | 0.0 | 0 | Even |
| Bo | 4.5 | 8 | 3.5 above |

So Ann's changes will go to Cy until he has caught up with Bo. For a real team, also set each person's working week under **People**, and the team's time zone under **Absences**.

## Limits

**People can still influence who reviews a change.**
- An author can't name their reviewer, but can pick their moment, and enter a change when the person they want is next.
- Leads are trusted with the rota, the working weeks, the absences and people's accounts, so a lead can steer their own change by editing those. The history doesn't say who made such an edit. Any admin can demote or disable any other.
- A reviewer may withdraw a change with no reason, and the lead's report doesn't count that.

**Mistakes in absences can't always be undone.** Removing a mistaken absence brings back no review that someone else now has. Correcting an absence, or recording one late, can leave someone ahead or behind after leave. Say that four large changes go to Bo and Cy on Monday, so both are even, and Bo's leave is from Tuesday to Friday.
- If the lead enters it from Monday by mistake, his two reviews move on unexcused, and correcting it gives him back only his share. He returns 16 points behind, and is dealt 32 small changes in a row.
- If the lead records on Tuesday that Cy was ill on Monday, Cy's share from that day goes to Bo, who falls 16 points behind while he's away.
- If the lead moves its start back to Monday once it has begun, Bo loses that day's share but stays excused. He returns 16 points ahead.

**A change can wait for a long time.**
- Nobody holds more than three delayed changes, so a delayed change can be overtaken by newer ones while everyone holds three.
- Someone who has left can be asked again for a change that they handed back, but won't be dealt it.

**Very large teams and histories have some trouble.**
- Shares are exact for up to 22 reviewers. With more, the few billionths of a point that don't divide go to one of them, and can decide what should have been a tie.
- Editing an absence that covers very many changes is slow, and can be refused. With 20 reviewers, it has taken 9 seconds for 10,000 changes, and been refused for 20,000. Nobody else can save meanwhile, and nothing limits how many changes a teammate may enter.

**The screens have a few flaws.**
- Absences can lose its pager, which hides some rows. That happens if you've chosen fewer rows per page, and the list then shrinks to 25.
- Names that begin with an accented letter sort after Z, except under People.
- If someone renames themselves, the history shows their new name throughout.

## What's proved, and what's only tested

To check it all, run `stet prove --thorough` and `stet test --thorough --scripts`.

### Proved of every save
These hold for every request and background job, including any that's added later. They're checked on every save too.
- **Shares are equal, and add up.** A change's points are divided when it's first dealt, and again after it's excused, equally but for a tiny remainder. Nobody has share from their own change, from a withdrawn one, or for a day when they're recorded as away. Each person's totals are the sums of their shares, their reviews and what they've been excused.
- **Nobody is dealt a change, or put in its division,** if they wrote it, are ruled out for having handed it back, or are away, off the rota, on a day off or paused. Someone who is winding down is passed over for a medium or large change if someone who isn't can take it. Nobody else who can take it is left out of its division.
- **A review stays with its reviewer** unless it's handed back or withdrawn, or they're away, were away when it was dealt, or have left. No save puts a review with such a person, or makes a change wait that someone could take. A new day can bring either about, so an alarm is set for midnight.
- **Leave is excused.** A review is excused just when leave moves it on, or it's handed back while its reviewer is winding down. That doesn't include one that was dealt on a day when they were away, or the reviews of someone who has left. Such a hand-back leaves its reviewer's standing as it was, unless the save may deal something else too. That's when it makes room for a change that's waiting, or just after midnight.
- **Nobody holds more than three open delayed changes,** and a change is delayed just when NOTES.md says. Nobody pauses on more than two of any seven days in a row.
- **Only those whom NOTES.md allows** finish, hand back, withdraw, ask again, pause or resume. Only a lead changes the rota, a working week, an absence, the time zone or who has left.
- **The record stays.** A change keeps its author, title, link and size, and stays finished or withdrawn. No event in its history is edited or removed.

### Proved of today's code
These are about particular functions, so new code could go around them.
- A review goes to someone who is eligible and furthest below their share. An exact tie goes to whoever has waited longest, and no change is dealt while an older one waits that someone could take.
- A deal changes nobody's standing unless they're eligible for it. Someone's standing stays the same when their reviews move on at their leave, if none was dealt on a day when they were away.
- Finishing, handing back, withdrawing, asking again and pausing are allowed to just those whom NOTES.md allows. Asking again lifts the chosen hand-back and no other.
- The date that's worked out for a refused pause is the first that the limit allows, and the end of leave that's sent to a desk is the end of the unbroken run of days away. The lead's report starts early enough to cover its span.
- An absence's note is only opened for a lead or the person whom it's saved for, and makes no difference to what anyone else gets from the five queries that a teammate may call.

### Where the proofs stop
- They judge one save at a time, and the rules on every save go by who can still take a change when that save ends. So they don't rule out the limits above, or say that someone's standing stays the same throughout their leave.
- They take today's date on trust, along with Stet's store, accounts and jobs.
- They say that shares and totals which are right stay right. A new release checks those that it starts on.
- It's checked on every save, and not proved, that each deal went to whoever was due and was divided among just those who were eligible at that moment. That includes the last tie-break, by invitation.

### Only tested
Everything else is only tested. That includes:
- simultaneous requests, crashes, lost replies and the upgrade of older data
- the dates, the alarm going off, and a disabled account being marked as having left
- that a valid request is saved as it was entered, that a note is saved for the person who is away, and that each event gets into the history
- who may invite or remove people, make someone a lead, or see the chart or an email address
- the report's figures, the mail, the wording of refusals and all that the page shows, including the example above.

src/model.tests compares the server with a plain model over random histories, and src/state.tests breaks each rule on purpose, to see that it's refused.

## Finding your way
Start with src/fair.stet, which has the arithmetic, and src/dealing.stet, which deals changes. src/eligibility.stet says who can take one, src/moves.stet moves a review on, src/calendar.stet says who is at work, and src/ledger.stet keeps the books. src/access.stet says who may do what, and src/rules.stet has what every save must obey. The proofs' definitions are in src/promises.stet and src/dealing_promises.stet. src/routes.stet lists the files that the page calls, and the page starts in site/src/app.stet. While you edit the code, `stet run --watch` serves the page on port 8081, so use that port in any link that it prints. After changing a saved type, run `stet accept`.

The page uses Stet's look, data table, dialogs, menus, tabs, toasts, tooltips and combobox. The charts and the absence timeline are drawn by hand, since the kit has no part for charts. It leaves out widgets/shortcuts, since a visit is usually one click or one short form.

## Putting it online
For a hosting service, run `stet release --verify --target x86_64-linux-gnu` and then `stet deploy docker`, which adds a Dockerfile and out/backup. Ship everything in out/, and give it these settings. `stet doc DEPLOY BACKUPS` has the rest.
- HOST=0.0.0.0 serves other machines, and PORT is 8080 by default. HOSTS lists the names that people call it by, separated by commas, such as notes.example.com or a router's nas.lan or nas.fritz.box. The server refuses any other, apart from an address or a local name such as localhost.
- STET_BEHIND_PROXY=https says that a proxy in front of it handles TLS. With no proxy, as on a local network, set it to `none`. Passwords and cookies then travel unencrypted.
- DATA is the folder that it saves in, which has to be on a disk that lasts. After the first start, set DATA_THERE=1, so that it won't start empty if that disk is missing. Back it up with `out/backup --from FOLDER --to NEW_FOLDER`, and never with cp.
- ADMIN_EMAIL and ADMIN_PASSWORD add an admin. Use an address that's yours, since its mail can reset the password. If no admin can sign in, a new address adds another.
- SMTP is the mail relay's HOST:PORT, and SMTP_LOGIN is user:password@HOST if it needs a login. MAIL_FROM is the sender's address, and SITE_URL is where a mail's links lead. With `SMTP=log`, it prints each mail instead.

Data from any earlier release opens with the same figures, but back it up first, since an older release may not open it afterward, or send the mail that's waiting. Nothing is excused, delayed or mailed for earlier moves, except that the changes that are waiting start as delayed if the data is from before excused work. If it's from before working weeks, everyone starts on all seven days, with no pauses. A lead can ask people again for changes that were already waiting.
