# Notes From Sister Ships

An icebreaker service's reference on the merchant ships that it assists. Officers write notes on how a ship tows, answers her engine and so on. A fleet editor groups sister ships and records refits. An officer looks up an approaching ship and gets one briefing, which has her own notes, labeled notes from her sisters in the gaps, and whatever a refit has made doubtful folded away as history.

    ADMIN_EMAIL=you@example.com ADMIN_PASSWORD=a-long-password stet run --watch

Open http://127.0.0.1:8081 and sign in with those, as the first fleet editor. Invite officers from People, and `stet run` prints the mail that it would send them. With no settings the server still starts, but nobody can sign in. Running it this way and testing it need Node 22.15 or later.

NOTES.md has the rules, and the open questions about them.

## What's proved
`stet prove` shows these for every input, taking the word of Stet's store and sign-in.

**Of the briefing that the server sends**
- A note observed before a refit of its topic, or on its last day, is never among the notes to rely on.
- A borrowed note is from a ship in the same group, and neither ship has ever had a refit of that topic.
- Each note says what was saved, is under its own topic, and names the ship that it was observed on. Her own notes and her history have no other ship's.

**Of the choice of notes,** given the records of a ship and her sisters: all her current notes are used, the rest are history, she borrows only where she has none, and she then borrows all that she may. That the briefing passes in all the right records, and has every topic, is only tested.

**Of every change to the saved data**
- Nobody saves a note under another's account, and only its author corrects or withdraws one.
- Only an editor changes sister groups or refits, or corrects or removes a ship.
- No note or refit is given a date after today. Working out today's date in Finland is only tested.
- A ship with notes or refits is never removed.

The compiler also checks that a saved note is opened only for someone who has signed in, or by the rules.

## What's only checked or tested
These are checked on every change: that IMO numbers and groups' names are unique, that a group with ships isn't removed, and that only an editor sets someone else's name.

The rest is only tested, with `stet test --scripts`. That includes everything on the page, such as the labels on borrowed notes, and also the counts, the order of notes, the search, the latest notes, the accounts, and that a fair change is accepted. The tests cover people acting at once, screens that are out of date, lost replies and crashes. test/large_fleet.py checks the counts for 1,500 ships and 10,000 notes against a plain model, on the built server.

## Where things are
- src/ is the server. Start with borrowing.stet, which decides what a briefing says, state.stet, which has the saved data and its rules, and access.stet.
- site/ is the page, which starts in site/src/app.stet. share/ has what both sides use, such as the topics.
- src/sample_fleet.tests is a made-up fleet for tests and screenshots. The app itself loads no sample data, which could be taken for real.

The page uses Stet's look, data tables, dialogs, menus, tabs, toasts, tooltips and combobox. It leaves out these parts:
- tree_view and sortable, since groups are one level deep, their ships have no order, and a stray drag would change briefings.
- shortcuts, since the search has the focus from the start and Enter opens its one match.
- diff_view, since a note's earlier wording isn't kept, and uploads, since notes are text to suit a slow link.
- panes, since a briefing is read from top to bottom, and printed.
- data_table for people and groups, which are short lists of names with no columns to compare.

## Putting it online
Stet's pages are experimental.

For a hosting service, run `stet release --verify --target x86_64-linux-gnu` and then `stet deploy docker`, which adds a Dockerfile and out/backup. Ship everything in out/, and give it these settings. `stet doc DEPLOY BACKUPS` has the rest.
- HOST=0.0.0.0 serves other machines, and PORT is 8080 by default. HOSTS lists the names that people call it by, separated by commas, such as notes.example.com or a router's nas.lan or nas.fritz.box. The server refuses any other, apart from an address or a local name such as localhost.
- STET_BEHIND_PROXY=https says that a proxy in front of it handles TLS. With no proxy, as on a local network, set it to `none`. Passwords and cookies then travel unencrypted.
- DATA is the folder that it saves in, which has to be on a disk that lasts. After the first start, set DATA_THERE=1, so that it won't start empty if that disk is missing. Back it up with `out/backup --from FOLDER --to NEW_FOLDER`, and never with cp.
- ADMIN_EMAIL and ADMIN_PASSWORD add the first editor. Use an address that's yours, since its mail can reset the password. Editors can demote or disable each other. If none can sign in, a new address adds another.
- SMTP is the mail relay's HOST:PORT, and SMTP_LOGIN is user:password@HOST if it needs a login. MAIL_FROM is the sender's address, and SITE_URL is where a mail's links lead. Nobody can be invited without these, unless SMTP=log, which prints the mail.
