# Notes From Sister Ships

An icebreaker service's reference on the merchant ships that it assists. Officers write notes on how a ship tows, answers her engine and so on. A fleet editor groups sister ships and records refits. An officer looks up an approaching ship and gets one briefing, which has her own notes, labeled notes from her sisters in the gaps, and whatever a refit has made doubtful folded away as history. Where her own notes hide her sisters' cautions, it says how many. Her cautions can be copied as plain text, for her pilot and the log. An editor can also retire a wrong note to history, once its author has left. Ships that are led together can be made a convoy, whose one briefing has each of their cautions once, and says which ships it applies to.

    ADMIN_EMAIL=you@example.com ADMIN_PASSWORD=a-long-password stet run --watch

Open http://127.0.0.1:8081 and sign in with those, as the first fleet editor. Invite officers from People, and `stet run` prints the mail that it would send them. With no settings the server still starts, but nobody can sign in. Running it this way and testing it need Node 22.15 or later, and the tests of printing, layout and the clipboard need Chromium.

NOTES.md has the rules.

## What's proved
`stet prove` shows the rules below for every input and any saved data. It trusts Stet's own store, sign-in and check that a record is unchanged. These gaps apply throughout:
- The proofs cover what the server answers and saves, the lines of a ship's cautions as text, and how two changes to a convoy's ships are combined. What the page draws, prints, copies or sends is only tested.
- They don't cover running out of memory, as a flood of notes on one ship can (see Limits).
- Who is an editor or is disabled, and today's date in Finland, are taken as given. Managing accounts and working out that date are only tested.

**Of the briefing that the server sends**
- A ship in the register gets one, with her particulars and every topic.
- Her own notes are exactly those observed after her last refit of their topic and not retired, and her history is exactly the rest. A note from the refit's last day is history.
- Where she has none to rely on, she gets every note that she may borrow, and no other. That's each note of a ship in the same group, if it isn't retired and neither ship has ever had a refit of that topic.
- Where she has notes to rely on, they hide the cautions that she would otherwise borrow. Each of those is counted once, under its ship's name and IMO number, and no other note is. So whatever is written on her, the same sisters' cautions are either shown or counted.
- Each note is there once, under its own topic, with cautions first and then the most recently observed.
- Each note says what was saved, the name and IMO number of the ship that it was observed on, its author's present name, whether it's the reader's, and when it was corrected. A retired one says by whom, on what day and why.
- Each topic's counts and last refit are right. So is the list of her sisters, once each, with the topics that each has had refitted.

The order of the hidden cautions' counts, the list of her refits, her group's details and whether she's offered for removal are only tested.

**Of a ship's cautions as text,** for any briefing
- The first line has her name and IMO number, and then either a date or the warning that it couldn't be brought up to date. Which of those is called for, and the date, are only tested.
- Each caution that's in use gets one line, in the briefing's order. The only other lines are the first, one if there are no cautions, one for each count of hidden cautions, and one if a topic has no notes in use.
- A caution's line begins with its topic, words, day and author. Apart from spaces, tabs and line breaks, no character of those is lost or changed.
- If it was observed on another ship, its line ends by saying that it's borrowed, with her name and IMO number.
- Two people with different names never get the same line for the same caution, whatever they give as their icebreakers and conditions. That's proved of the line before its spacing is evened out, and only if neither name has a semicolon. Refusing such a name is only tested, and an early release let one in.
- No line has a line break in it, whatever was typed.

These are only tested: each count of hidden cautions and its sister, which topics are named as having no notes in use, a caution's icebreaker and conditions, the spacing, and that showing the text saves nothing. The compiler checks that Copy never calls the server.

**Of a convoy's briefing**
- A convoy gets one if each of its ships does. It has a row for each ship, in order, with her place, her particulars and the marks of her own briefing, and it has every topic.
- Each topic has every caution that's in use in any of its ships' own briefings, once, and no other note. Each says what was saved, and the most recently observed comes first.
- Each caution is put to just the ships whose briefings use it, in sailing order. It's called a ship's own just when it was observed on her, and is otherwise put only to sisters of the ship that it was observed on.
- Each topic names just the ships that have no notes in use on it, and just those whose own notes hide cautions, with the total that's on her tile.

The order of cautions that were observed on one day, and the list of convoys, are only tested.

**Of two people's changes to a convoy's ships,** for any lists
- They're combined just when the lists are the same, or one person only took ships out.
- The result has every ship that either added and none that either took out, in the order of whoever added or moved one.

These claims share the code's test of whether ships were only taken out. That test, which lists the form passes, and asking which to keep are only tested, by drawn changes in src/convoy_forms.tests.

**Of the other screens**
- A ship's marks in the register, and her row in a group's table, are those of her briefing, and stand beside her own particulars. A group's table has that group's ships, and no others.
- Each of the latest notes says what was saved, is called history just when it's history in her briefing, and names just the sisters whose briefings borrow it.

Which ships a search finds, the group that it names for each, which notes are on a page of the latest, and the order of those lists are only tested. So is that they have no row twice.

**Of every change to the saved data**
- Nobody saves a note under another's account, and only its author corrects or withdraws one, even if it's retired.
- Only an editor retires a note, in their own name, as of today and while its author is disabled. Only an editor restores one.
- A note is never moved to another ship: no one change both removes a note and adds one.
- Only an editor changes sister groups or refits, corrects or removes a ship, or sets someone else's name.
- No person or group is given a name that another has. Which names count as the same is only tested, and a name can still imitate another, as "EIias" does Elias.
- No note or refit is given a date after today.
- A ship with notes, refits or a group is never removed, and nor is one that's in a convoy, or a group that has ships.
- A convoy is saved only with ships of the register, and with who saved it and when.
- No change to a convoy also changes a note, a retirement, a refit, a ship or the group that she's in.

These are also checked as each change is saved. They don't cover what an earlier release saved, such as two people with one name.

**Of a change that's allowed,** if its fields are valid
- A note is written, corrected, withdrawn, retired or restored just as was asked, and no other note changes. Retiring and restoring leave the note itself alone, and a correction doesn't restore it.
- A refit is recorded, corrected or removed just as was asked, and no other refit changes.
- A ship is put in a group or taken out just as was asked, and no other ship changes.
- Each of those is refused only for a reason in NOTES.md, or because the record is gone. One reason is that the note or refit has changed since it was shown, or for restoring, that the retirement has, and that's always refused.
- A convoy is made, changed or ended just as was asked. No other convoy changes, and nor does what any ship uses or borrows.
- A change to a convoy is refused only if its name shows as nothing, one of its ships isn't in the register, or it has been ended or changed since it was shown.
- An accepted correction of a ship's particulars is saved as it was sent, and changes no ship's group. Dissolving a group takes out all of its ships, and changes no other ship.

The daily limit can still refuse a new note or convoy. These are only tested: when it does, which names show as nothing, when correcting a ship or dissolving a group is refused, and the rest of adding or removing a ship and of editing a group's details.

The compiler also checks that the server opens a saved note only for someone who has signed in, or to check a change against the rules above.

## What's only checked or tested
The store checks on every change that no two ships have the same IMO number, that no two notes have the same id, that someone who has notes keeps a name, that an invitation is recorded as its sender's, and that an officer's count for the day is within the limit. What a field may hold, such as an IMO number's check digit, the reason for retiring a note, or a convoy's 1 to 12 ships with none twice, is checked as each request is read.

The rest is only tested, with `stet test --scripts`:
- Everything on the page, such as what Enter opens or adds to a convoy, and who is offered Retire. src/read_back.tests compares each note, label, link, tile and mark, and each ship's cautions as text, with what the server sent, for drawn fleets, for each count up to 30, and for 320 notes in a list, or 160 cautions in a convoy's. It would miss a fault that begins only above that.
- Printing. Tests in Chromium check that labels and the counts of hidden cautions show with the print styles, and test/printed_briefing.py that they're dark enough and, in a PDF, that a label is on every sheet that has some of its note. test/printed_convoy.py does the same for a convoy, with 12 of the longest names too, and checks that one like the sample fleet's fits two sheets of A4. test/printed_long_notes.py prints the tallest notes and drawn ones on A4 both ways, on A5 landscape and enlarged, each within 10 seconds. Other browsers' printing isn't checked.
- Copying. test/copied_cautions.py has Chromium refuse the clipboard, and copies 300 of the longest cautions by the button and by hand. Other browsers' clipboards aren't checked.
- The warning on what's copied or printed while the page is behind. src/staleness.tests judges the text every second through drawn runs of outages, dismissed notices and unanswered saves, and test/printed_warning.py finds the warning in a PDF.
- The accounts, that an invitation ends with its sender's role, that every route but those for getting in refuses a visitor, and that no reply tells an officer someone's email address.
- People acting at once, screens that are out of date, lost replies and crashes. src/refit_forms.tests draws two editors' changes to a refit's topics.
- The counts for 1,500 ships with 10,000 notes and 300 retired ones, which test/large_fleet.py checks against a plain model, on the built server. It also compares convoys' briefings with their ships' own.
- Counting what an officer adds, and that every screen still loads after a day's worth of the longest notes (test/flood_of_notes.py).

## Limits
- **A dead link can go unnoticed for about 40 seconds,** if it dies with no sign, and about 3 if its requests fail. Until then, what's copied or printed has no warning. A hidden tab doesn't follow changes, so that time counts from when it's shown again. Once a page has been behind, it asks the server every 20 seconds until it's reloaded, since Stet's own notice may not come a second time.
- **A tab that's open during an upgrade may not ask for a reload,** and can then word newer data wrongly. One from 5ebc48f calls a retired note "from before the refit", and doesn't count hidden cautions. Have everyone reload after an upgrade.
- **An invitation from an early release outlasts its sender.** One sent from 952eea5 or 826cbde still works for the rest of its week, even if its sender has been disabled since the upgrade.
- **With SMTP=log, nobody can be invited once the server is online,** as it is with HOSTS set, and no password can be reset. That takes a mail relay.
- **Enlarged print can lose a label.** At 200% on A4, a retired note with a long reason can run on to sheets that don't have its label. So can one with the widest reason at 100% on A5 landscape.
- **Nothing limits one ship's notes, or deletes a flood of them.** The daily limit only slows one. With some 12,000 of the longest, every screen that shows her fails, and none is left from which to retire or withdraw them.
- **Enter can open another ship's briefing** than the one that was meant, if that one isn't in the register. A lone digit or letter can match a ship's IMO number or call sign, as "Polar Star 4" does Polar Star's, and so can a part of a word, as "Isla" does Kaisla.
- **Restore doesn't check the note's words.** If its author rewrites a retired note while an editor is being asked, the new words are put in use.
- **The text keeps characters that turn writing around.** After a caution that ends in U+202E, the rest of its line reads backward, including its date and any label.
- **A Skolt Sámi name such as Kääʹpp is refused,** for its ʹ. North Sámi letters are accepted.
- **In a system's high-contrast colors, "Her own notes" and "No notes" look alike** in the register and its key. The dot for a caution still shows.

## Where things are
- src/ is the server. Start with borrowing.stet, which decides what a briefing says, state.stet, which has the saved data and its rules, and access.stet. standing.stet has the rules that a briefing is proved to follow. convoy_briefings.stet gathers a convoy's from its ships' own.
- site/ is the page, which starts in site/src/app.stet. caution_text.stet words a ship's cautions as text, staleness.stet says when the page is behind, and sailing_orders.stet combines two people's changes to a convoy. share/ has what both sides use, such as the topics.
- src/sample_fleet.tests is a made-up fleet for tests and screenshots. The app itself loads no sample data, which could be taken for real.

The page uses Stet's look, data tables, dialogs, menus, tabs, toasts, tooltips and combobox, and sortable for a convoy's order. It leaves out these parts:
- combobox's MultiSelect for a convoy's ships, since its chips can't be put in order. The field that finds them uses combobox's list under an input of its own, so that Enter does as it does in the register.
- tree_view and sortable for sister groups, since those are one level deep, their ships have no order, and a stray drag would change briefings.
- shortcuts, since the search has the focus from the start and Enter opens its one match.
- diff_view, since a note's earlier wording isn't kept, and uploads, since notes are text to suit a slow link.
- code_view for a ship's cautions as text, since it draws only the lines in sight and spells out characters that don't show, so a selection by hand wouldn't be the text.
- a dialog for that text, since an open one is printed in place of the briefing, and toasts for how Copy went, since that has to stay and say when the text has changed.
- panes, since a briefing is read from top to bottom, and printed.
- data_table for people and groups, which are short lists of names with no columns to compare.

## Putting it online
Stet's pages are experimental.

For a hosting service, run `stet release --verify --target x86_64-linux-gnu` and then `stet deploy docker`, which adds a Dockerfile and out/backup. Ship everything in out/, and give it these settings. `stet doc DEPLOY BACKUPS` has the rest.
- HOST=0.0.0.0 serves other machines, and PORT is 8080 by default. HOSTS lists the names that people call it by, separated by commas, such as notes.example.com or a router's nas.lan or nas.fritz.box. The server refuses any other, apart from an address or a local name such as localhost.
- STET_BEHIND_PROXY=https says that a proxy in front of it handles TLS. With no proxy, as on a local network, set it to `none`. Passwords and cookies then travel unencrypted.
- DATA is the folder that it saves in, which has to be on a disk that lasts. After the first start, set DATA_THERE=1, so that it won't start empty if that disk is missing. Back it up with `out/backup --from FOLDER --to NEW_FOLDER`, and never with cp.
- ADMIN_EMAIL and ADMIN_PASSWORD add the first editor. Use an address that's yours, since its mail can reset the password. Editors can demote or disable each other. If none can sign in, a new address adds another.
- SMTP is the mail relay's HOST:PORT, and SMTP_LOGIN is user:password@HOST if it needs a login. MAIL_FROM is the sender's address, and SITE_URL is where a mail's links lead. Nobody can be invited without these. SMTP=log prints the mail in place of sending it, but only on your own machine (see Limits).
