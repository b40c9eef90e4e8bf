# Fair Review Turns

A code review rota for one team. An author enters a change as small, medium or large. Its weight is divided among the teammates who are present and eligible, and it goes to whoever is furthest below their share. Nobody gathers share while away, so nobody comes back to a backlog. Reviewers finish a review or hand it back, and a lead records absences and sees how evenly the work has fallen. NOTES.md has the rules, and the questions that the brief left open.

## Starting it

    ADMIN_EMAIL=you@example.com ADMIN_PASSWORD=… stet run --watch

Open http://127.0.0.1:8081, sign in, invite your team under People, and set its time zone under Absences. `stet run` prints the mail that it would send, with each invitation's link, and so does a built server with `SMTP=log`. It needs Node 22.15 or later. Any admin can demote or disable any other.

To check it, run `stet prove --thorough` and `stet test --thorough --scripts`. After changing a saved type, run `stet accept`.

## What's proved, and what isn't

**Proved for every mutation and job** (src/state.stet and src/rules.stet):
- Nobody reviews their own change.
- A change is entered in its author's name, and keeps its author, title, link and size.
- Only its reviewer finishes it, only its author or a lead withdraws it, and it then stays that way.
- A hand-back is only ever recorded by the reviewer, or by a lead who isn't the author.
- Only a lead says who is on the rota, marks someone as having left, or changes an absence or the time zone.
- Nothing in a change's history is edited or removed.

**Proved of the functions that decide** (src/dealing.stet, src/fair.stet and src/access.stet):
- When a change is assigned, and anyone is present and eligible, it goes to one of them, and none of the others is further below their share. On a tie, none of the others has an earlier last turn. Finding each person's last turn, working out today's date, and assigning each waiting change when it's due are only tested.
- A weight is divided into equal parts that add up to it, apart from a tiny remainder that goes to one. That everyone present and eligible gets a part is only tested.
- One function alone opens an absence's note, and only for a lead or the person who is away. That no reply leaks a copy is only tested.

**Checked on every save, and not proved:** nobody has share from their own change or for a day when they were away, share and reviews go only to those who are present and eligible, a change's shares add up to its weight if it has any, and each person's totals match their rows.

**Only tested:** everything else. That includes simultaneous requests, crashes and lost replies, reviews moving on at midnight, who may see the chart, the mail, and all that the page shows. src/model.tests compares the server with a plain model over random histories.

## Finding your way
Start with src/fair.stet and src/dealing.stet. src/ledger.stet keeps the books, src/access.stet says who may do what, and src/routes.stet lists the files that the page calls. The page starts in site/src/app.stet.

The page uses Stet's look, data table, dialogs, menus, tabs, toasts, tooltips and combobox. The charts and the absence timeline are drawn by hand, since the kit has no part for charts. It leaves out widgets/shortcuts, since a visit is usually one click or one short form.

## Putting it online
For a hosting service, run `stet release --verify --target x86_64-linux-gnu` and then `stet deploy docker`, which adds a Dockerfile and out/backup. Ship everything in out/, and give it these settings. `stet doc DEPLOY BACKUPS` has the rest.
- HOST=0.0.0.0 serves other machines, and PORT is 8080 by default. HOSTS lists the names that people call it by, separated by commas, such as notes.example.com or a router's nas.lan or nas.fritz.box. The server refuses any other, apart from an address or a local name such as localhost.
- STET_BEHIND_PROXY=https says that a proxy in front of it handles TLS. With no proxy, as on a local network, set it to `none`. Passwords and cookies then travel unencrypted.
- DATA is the folder that it saves in, which has to be on a disk that lasts. After the first start, set DATA_THERE=1, so that it won't start empty if that disk is missing. Back it up with `out/backup --from FOLDER --to NEW_FOLDER`, and never with cp.
- ADMIN_EMAIL and ADMIN_PASSWORD add an admin. Use an address that's yours, since its mail can reset the password. If no admin can sign in, a new address adds another.
- SMTP is the mail relay's HOST:PORT, and SMTP_LOGIN is user:password@HOST if it needs a login. MAIL_FROM is the sender's address, and SITE_URL is where a mail's links lead.
