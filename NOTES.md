# Notes

## Rules that always hold
**Who may do what**
- A visitor who hasn't signed in sees nothing of the fleet. People get in only by an editor's invitation, which works only while its sender is still an editor and isn't disabled.
- Anyone who has signed in reads everything about every ship, adds a ship that's missing, writes notes, and makes, changes or ends any convoy.
- Only its author corrects or withdraws a note, even a retired one. An editor is no exception.
- Only an editor changes sister groups or refits, corrects or removes a ship, sees people's email addresses, invites people and gives roles.
- Only an editor retires a note, and only while its author's account is disabled. Only an editor restores one.
- Nobody writes or retires a note, or saves a convoy, in another's name. Nobody takes a name that someone else has, or is invited under one, and someone who has notes keeps a name to sign them with.

**What a briefing has**
- A ship's own notes on a topic are used wherever she has any that aren't history. Where she has none, she borrows those of her sisters, and of no other ship.
- A note that's retired, or was observed before a refit of its topic, is shown only as history, and only on its own ship. It keeps its words and its author. It's never borrowed or counted as a caution, and a retired one doesn't keep her from borrowing.
- A topic refitted on either ship is never borrowed between them, even for a note made after the refit, and even if both had the same refit.
- A sister's caution that she would have borrowed, but for her own notes, is always counted, and no other is.
- Her cautions as text have every caution that's in use in her briefing, and a convoy's briefing has every one that's in use in its ships' present briefings. Each is there once and in full, and no other note is.
- A convoy's caution is put to just the ships whose own briefings use it. Silence never passes for good news, so each topic says if it has no cautions, and names the ships that have no notes in use on it, and those whose own notes hide their sisters' cautions.

**What's shown, copied and printed**
- The page shows just what the briefing holds, and a caution always as one.
- Each note has its true label, on every sheet of paper that has some of it:
  - A borrowed note, or a count of hidden cautions, has the sister's name, IMO number and link. The text has no links, since a pilot couldn't open one.
  - A convoy's caution has those of the ship that it was observed on, even if she isn't in the convoy, and the place and name of each ship that uses it. A borrowed one never passes for her own.
  - History is labeled as history. A retired note's label says who retired it, on what day and why, and no wording puts that down to a refit, even if there was one.
- No caution in the text is signed as another person's would be. Semicolons part the day, author, icebreaker and conditions, and no name may have one.
- Nothing that's copied or printed passes for up to date while the page knows that it isn't.
- No note keeps a briefing from printing.

**The records**
- A ship is in at most one sister group, and no two ships have the same IMO number.
- Only a ship with no notes, refits, group or convoy can be removed.
- No note or refit is dated in the future, by the calendar in Finland.
- A refit affects at least one topic.
- A convoy has 1 to 12 ships of the register, none twice. A ship may be in several convoys.
- Making, changing or ending a convoy never changes a note, or what any ship uses or borrows. Showing or copying the text changes nothing that's saved.
- When two people change a refit or a convoy, neither's change is lost without being shown.

## Other rules that a user would notice
**Notes and refits**
- There are six fixed topics: towing, engine response, deck fittings, steering, behavior in ice, and bridge and lights.
- A note's standing follows the day that it was observed, and not the day that it was written or corrected. A refit's date is its last day of work, and dates before 1950 are refused, to catch a mistyped year.
- Removing or correcting a refit can bring notes back from history, and lets borrowing start again.
- Retiring a note takes a reason of up to 200 characters, which can't be blank and can be changed only by restoring the note first. Its label has the editor's present name. It stays retired, even if its author is enabled or corrects it, until any editor restores it, and then stands as if it had never been retired.
- Where she has a retired note and nothing to rely on, the topic's tile and mark say "None in use".
- A topic's tile has the total of the cautions that her own notes hide, apart from her own cautions. A mark has only the cautions in use.
- An officer adds at most 300 notes, ships and convoys in a Finnish day, counting those that have since been withdrawn or ended. Changing or ending a convoy doesn't count. An editor has no limit.

**Ships and groups**
- An IMO number has seven digits, and its check digit has to be right. An editor can change a ship's name and IMO number even if she has notes.
- A ship has to leave her group before she joins another. Dissolving a group keeps its ships, with their notes and refits.
- Enter in a search takes a ship only if she's the only match, and also matches without her group's name. Apart from any words that match her IMO number or call sign, all have to be in her present name, or all in one former name. Commas separate former names.

**Convoys**
- A convoy's name has up to 60 characters, and can't be blank or show as nothing. Two convoys may have the same name.
- Its ships are found as in the register, so one that it already has still counts as a match. Any other that's listed can be chosen with the arrows or a click. It isn't saved while the search field has something typed in it, since that ship may never have been added.
- Convoys are listed with the most recently changed first, each with its ships, who last made or changed it, and when. Saving one as it was doesn't count as a change. Ending one asks first, and deletes it.
- Its briefing begins with its ships in sailing order, each with the marks that she has in the register, and has each topic's most recently observed caution first. It says that it leaves out plain notes and history. A ship's total of hidden cautions is the one on her tile, even if some of them are shown for another ship.

**The text, and paper**
- "Cautions as text" follows changes as the briefing does, and isn't printed. Its first line has her name, her IMO number and today's date in Finland, by the device's clock.
- Each caution then has one line, in the briefing's order, as in `Towing: Her bulb fouls our stern. (2027-02-10; Aino; Polaris; Ridged ice)`, with the icebreaker and conditions only where they were given, and any label last. With none, a line says `No cautions are in use.` Next is a line for each topic and sister whose cautions are hidden, and the last line names any topics that have no notes in use.
- Within a line, each run of spaces, tabs and line breaks becomes one space. Unicode's other line breaks count, and its other spaces, such as the no-break one, stay as typed.
- Copy puts just that text on the clipboard and says so, or says that the browser refused. If the text then changes, it says that what was copied is out of date.
- A printed briefing is dark on white, even in night colors. It has the counts of hidden cautions and the history that was unfolded, and says how many notes the rest has. A note of more than 100 lines has spaces for its line breaks, and each of a convoy's marks has its meaning in words under it.
- While the page can't be brought up to date, as when a save goes unanswered, the text has `Warning: this couldn't be brought up to date, and may lack newer cautions.` in place of its date, and any printed screen has that at the top of its first sheet. Dismissing a notice doesn't end it. On a briefing it lasts until the page has just what the server does, and elsewhere until the server answers and no notice says otherwise.

**Forms**
- Escape asks before it discards a form that has been changed, and Cancel doesn't. A note's form stays open when someone else's change takes the note off the screen.
- A note's Correct and Withdraw buttons are always side by side.
- A change made from a screen that's out of date never silently overwrites someone else's, unless it's a second invitation of one address.
- If another editor changes a refit's topics while it's being corrected, saving is stopped once, and only the topics that they changed are marked. A topic that either ticked is ticked, and one that either unticked is unticked. If that leaves none, one has to be ticked.
- If someone else changes a convoy that's being edited, saving is stopped once. If one of them only took ships out, the form then has the other's list without those. If each added or moved a ship, and their lists differ, it shows both in full, and saves nothing until one is chosen. Taking a ship out and adding her in another place is a move.

**People**
- People can change the name that their notes are signed with. Someone who is invited or disabled holds their name too.
- Two people's names, or two groups', count as the same if they differ only in case, spacing or characters that don't show.
- A person's name can't show as nothing, turn the text around, or mix Latin letters with another alphabet's. Apart from letters, it may have digits, spaces, hyphens, apostrophes, periods, commas and parentheses.
- Inviting an address again before it has accepted ends the old link, and replaces the name, the role and the sender, even if another editor sent the first.
- An editor whom a new ADMIN_EMAIL adds is "Fleet editor", with a number if that's taken.
