# Notes From Sister Ships

This web app is for the officers of an icebreaker service, who need to know how a merchant ship will behave before they assist her. They write notes on the ships that they meet, under topics such as towing and steering, and mark the urgent ones as cautions.

An officer looks up an approaching ship and gets one briefing. It has her own notes where there are any, and fills the gaps with labeled notes from her sisters, which are ships of the same design. A refit can change how a ship behaves, so it stops that borrowing on the topics that it affects, and turns her earlier notes on them into history.

A fleet editor groups the sisters, records refits, and can retire a wrong note whose author has left. Anyone who has signed in can print a briefing, copy a ship's cautions as text, or get one briefing for a convoy. NOTES.md has the rules.

## Try it
You need Stet, and Node 22.15 or later. Start the app from this folder:

    ADMIN_EMAIL=you@example.com ADMIN_PASSWORD=a-long-password stet run --watch

1. Open http://127.0.0.1:8081, and sign in with that address and password. You're the first fleet editor, and the register of ships is empty.
2. Press **Add a ship**, and add `Bothnia Tern` with the IMO number `9074729`. Go back to **Ships**, and add `Bothnia Skua` with `9176187`. Skua's briefing opens.
3. Beside Towing, press **Add a note**. Type `Her bulb fouls our stern.` as what you saw, and save the note.
4. Go to **Sister groups**, press **New group**, and create one named `Bothnia 6000`. On its page, type `Tern`, choose her from the list, and press **Add to the group**. Do the same for `Skua`.
5. Go to **Ships**, and open Bothnia Tern. Her briefing has Skua's note under Towing, with this label:

   > Borrowed from her sister Bothnia Skua, IMO 9176187, and not observed on this ship

6. Press **Record a refit**. Type `New bow` as what was done, give June 1, 2026 as the last day, tick **Towing**, and record it. The borrowed note is gone, and Towing says:

   > Nothing has been noted since her refit, and her sisters' notes no longer apply.

Without those two settings the server still starts, but nobody can sign in. To let an officer in, invite them from **People**. `stet run` prints the mail in place of sending it.

## What's proved
`stet prove` shows the rules below for every input and any saved data. It trusts Stet's own store, sign-in and check that a record is unchanged. It takes as given who is an editor or is disabled, and today's date in Finland. It doesn't cover running out of memory, or what the page draws, prints, copies or sends.

**The briefing that the server sends**
- Every ship in the register gets one, with every topic.
- Her own notes are exactly those that were observed after her last refit of their topic and aren't retired. Her history is the rest, so a note from a refit's last day is history.
- Where she has none of her own to rely on, she borrows exactly those of her sisters' notes on that topic that aren't retired, unless either ship has ever had a refit of it.
- Where her own notes hide cautions that she would otherwise borrow, each of those is counted once, under its ship's name and IMO number, and no other note is.
- Each note is there once, under its topic, and says what was saved, on which ship and by whom. Cautions come first, and then the most recently observed.
- Each topic's counts and last refit are right, and so is the list of her sisters.

**What's made from briefings**
- A convoy's briefing has each caution that's in use in its ships' own briefings once, and no other note. Each is put to just the ships that use it, and is called a ship's own only if it was observed on her. Each topic names just the ships that have no notes in use on it, and just those whose own notes hide cautions.
- A ship's cautions as text have one line for each caution in use, in the briefing's order, whatever line breaks were typed. The line keeps its topic, words, day and author, apart from spacing, and a borrowed one ends by saying so, with the sister's name and IMO number. Before spacing is evened out, two people with different names never get the same line for a caution, if neither name has a semicolon.
- A ship's marks in the register and in her group's table are those of her briefing.
- Each of the latest notes is called history just when it's history in her briefing, and names just the sisters who borrow it.

**Every change to the saved data**
- Nobody saves a note under another's account, only its author corrects or withdraws it, and it never moves to another ship.
- Only an editor retires a note, in their own name and while its author is disabled. Only an editor restores a note, changes groups or refits, corrects or removes a ship, or sets someone else's name.
- No note or refit is given a date after today, and no person or group is given a name that another has.
- A ship with notes, refits, a group or a convoy is never removed, and nor is a group that has ships.
- A convoy is saved only with ships of the register, and with who saved it and when. Changing one never changes what a ship uses or borrows.

The store checks these again as each change is saved. They don't cover what an earlier release saved.

**A change that's allowed, and has valid fields**
- A note, a refit or a convoy is added, changed or removed just as was asked, and no other of its kind changes. The same goes for retiring or restoring a note, and for putting a ship in a group or taking her out.
- Each of those is refused only for a reason in NOTES.md, such as the daily limit, or because the record is gone or has changed since it was shown.
- Two people's changes to a convoy's ships are combined just when their lists are the same, or one of them only took ships out. The result has every ship that either added, and none that either took out. These claims share the code's test of whether ships were only taken out, and that's only tested.

## What's only tested
A few more rules aren't proved, but are checked as the server runs: that no two ships have the same IMO number, that someone who has notes keeps a name, an officer's daily limit, and what each field may hold. `stet test --scripts` tests those and everything else, and needs Chromium for printing, layout and the clipboard.
- **The whole page is only tested.** src/read_back.tests compares each note, label and count with what the server sent, for drawn fleets, counts of up to 30, and lists of up to 320 notes, or 160 cautions in a convoy's. It would miss a fault that begins only above that. src/readme_example.tests follows the example above.
- **Printing and copying are tested in Chromium alone.** The scripts in test/ read PDFs to see that a label is on every sheet that has some of its note.
- **The warning that the page is behind is only tested,** through drawn outages and unanswered saves.
- **Accounts are only tested,** along with invitations, keeping visitors out, hiding email addresses, which names are refused or count as the same, and working out the date in Finland.
- **Finding and listing are only tested.** That covers searches, which notes are on a page of the latest, and the order of the other lists.
- **Parts of the cautions' text are only tested.** Those are its date, its counts of hidden cautions, its topics with no notes, and a caution's icebreaker and conditions.
- **Busy and bad days are only tested.** Scenes have people acting at once, screens that are out of date, lost replies and crashes. test/large_fleet.py checks 1,500 ships with 10,000 notes against a plain model.

## Limits
- **A dead link can go unnoticed for about 40 seconds,** if it dies with no sign, and about 3 if its requests fail. Until then, what's copied or printed has no warning. A hidden tab doesn't follow changes, so that time counts from when it's shown again. Once a page has been behind, it asks the server every 20 seconds until it's reloaded, since Stet's own notice may not come a second time.
- **A tab that's open during an upgrade may not ask for a reload,** and can then word newer data wrongly. One from before notes could be retired calls a retired note "from before the refit", and doesn't count hidden cautions. Have everyone reload after an upgrade.
- **An invitation from an early release outlasts its sender.** The first releases didn't record who sent one, so it works for the rest of its week, even if its sender has been disabled since the upgrade.
- **A name can imitate another,** as "EIias" does Elias. An early release also let two people have one name, or a name have a semicolon, and such a name stays until it's changed.
- **With SMTP=log, nobody can be invited once the server is online,** as it is with HOSTS set, and no password can be reset. That takes a mail relay.
- **Enlarged print can lose a label.** At 200% on A4, a retired note with a long reason can run on to sheets that don't have its label. So can one with the widest reason at 100% on A5 landscape.
- **Nothing limits one ship's notes, or deletes a flood of them.** The daily limit only slows one. With 10,000 notes on one ship, each of 2,000 emoji and with 60 more as its icebreaker and as its conditions, her briefing, the register and the latest notes all fail, and with 9,000 they don't. The briefings that borrow or gather those notes fail too, so no screen is left from which to retire or withdraw them.
- **Enter can open another ship's briefing** than the one that was meant, if that one isn't in the register. A lone digit or letter can match a ship's IMO number or call sign, as "Polar Star 4" does Polar Star's, and so can a part of a word, as "Isla" does Kaisla.
- **Restore doesn't check the note's words.** If its author rewrites a retired note while an editor is being asked, the new words are put in use.
- **The text keeps characters that turn writing around.** After a caution that ends in U+202E, the rest of its line reads backward, including its date and any label.
- **A Skolt Sámi name such as Kääʹpp is refused,** for its ʹ. North Sámi letters are accepted.
- **In a system's high-contrast colors, "Her own notes" and "No notes" look alike** in the register and its key. The dot for a caution still shows.

## Putting it online
Stet's pages are experimental.

For a hosting service, run `stet release --verify --target x86_64-linux-gnu` and then `stet deploy docker`, which adds a Dockerfile and out/backup. Ship everything in out/, and give it these settings. `stet doc DEPLOY BACKUPS` has the rest.
- HOST=0.0.0.0 serves other machines, and PORT is 8080 by default. HOSTS lists the names that people call it by, separated by commas, such as notes.example.com or a router's nas.lan or nas.fritz.box. The server refuses any other, apart from an address or a local name such as localhost.
- STET_BEHIND_PROXY=https says that a proxy in front of it handles TLS. With no proxy, as on a local network, set it to `none`. Passwords and cookies then travel unencrypted.
- DATA is the folder that it saves in, which has to be on a disk that lasts. After the first start, set DATA_THERE=1, so that it won't start empty if that disk is missing. Back it up with `out/backup --from FOLDER --to NEW_FOLDER`, and never with cp.
- ADMIN_EMAIL and ADMIN_PASSWORD add the first editor. Use an address that's yours, since its mail can reset the password. Editors can demote or disable each other. If none can sign in, a new address adds another.
- SMTP is the mail relay's HOST:PORT, and SMTP_LOGIN is user:password@HOST if it needs a login. MAIL_FROM is the sender's address, and SITE_URL is where a mail's links lead. Nobody can be invited without these. SMTP=log prints the mail in place of sending it, but only on your own machine (see Limits).

## Where things are
- src/ is the server. Start with borrowing.stet, which decides what a briefing says. state.stet has the saved data, state_rules.stet has the rules for changing it, and access.stet says who may do what. standing.stet has the rules that a briefing is proved to follow.
- site/ is the page, which starts in site/src/app.stet. share/ has what both sides use, such as the topics.
- Tests are beside the code, and test/ has scripts that run the built server. src/sample_fleet.tests is a made-up fleet for tests. The app itself loads no sample data, which could be taken for real.

The page uses Stet's look, data tables, dialogs, menus, tabs, toasts, tooltips and combobox, and sortable for a convoy's order. It leaves out these parts:
- A convoy's ships aren't a MultiSelect, since its chips can't be put in order. The field that finds them has combobox's list under an input of its own, so that Enter does as it does in the register.
- Sister groups don't use tree_view or sortable, since they're one level deep, their ships have no order, and a stray drag would change briefings.
- A ship's cautions as text aren't in code_view, where a selection by hand wouldn't be the text, or in a dialog, which would be printed in place of the briefing. How Copy went isn't a toast, since it has to stay and say when the text has changed.
- People and groups aren't in a data_table, since they're short lists with no columns to compare.
- There are no shortcuts, since the search has the focus from the start, and no panes, since a briefing is read from top to bottom. There's no diff_view, since a note's earlier wording isn't kept, and there are no uploads, since notes are text to suit a slow link.
