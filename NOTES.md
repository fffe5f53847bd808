# Notes

## Open questions
There are none.

## Rules that always hold
**Who may do what**
- A visitor who hasn't signed in sees nothing of the fleet. People get in only by an editor's invitation, which works only while its sender is still an editor and isn't disabled.
- An officer reads everything about every ship, adds a ship that's missing, and writes notes. So does an editor.
- Anyone who has signed in makes, changes or ends any convoy, and never in another's name.
- Nobody writes a note in another's name.
- Nobody takes a name that someone else has, or is invited under one.
- Someone who has notes keeps a name to sign them with.
- Only its author corrects or withdraws a note. An editor is no exception.
- Only an editor retires a note, in their own name, and only while its author's account is disabled. Only an editor restores one.
- A retired note keeps its words and its author, who is still the only one to correct or withdraw it.
- Only an editor changes sister groups.
- Only an editor records, corrects or removes a refit.
- Only an editor corrects or removes a ship.
- Only an editor sees people's email addresses, invites people and gives roles.

**The briefing**
- A ship's own notes on a topic are used wherever she has any that aren't history.
- A note observed before a refit of its topic is shown only as history, and only on its own ship.
- Where she has no notes of her own on a topic, she borrows those of her sisters, and of no other ship.
- A topic refitted on either ship is never borrowed between them, even for a note made after the refit, and even if both had the same refit.
- A retired note is shown only as history, and only on its own ship. It's never borrowed or counted as a caution, and doesn't keep her from borrowing.
- A sister's caution that she would have borrowed, but for her own notes, is always counted, and no other is. It still isn't borrowed.
- Every borrowed note is labeled with the name, IMO number and link of the sister that it was observed on, and history is labeled as history, on paper too.
- A retired note's label says who retired it, on what day and why. No wording puts that down to a refit.
- The page shows just what the briefing holds, each note under its true label, and a caution always as one.
- Nothing that's copied or printed passes for up to date while the page knows that it isn't.
- No note keeps a briefing from printing.

**A ship's cautions as text**
- It has every caution that's in use in her briefing, once and in full, and no other note.
- No caution in it is signed as another person's would be. Semicolons part the day, author, icebreaker and conditions, and no name may have one.
- A borrowed caution is labeled there too, and the cautions that her own notes hide are counted. Each label and count has the sister's name and IMO number. Only here is there no link, since a pilot couldn't open one.
- Showing or copying it changes nothing that's saved.

**A convoy**
- Its briefing has every caution that's in use in its ships' own briefings, once, and no other note. It's worked out from the present notes, refits and groups.
- Each caution is put to just the ships whose own briefings use it, and a borrowed one never passes for her own.
- Each caution is labeled with the name, IMO number and link of the ship that it was observed on, even if she isn't in the convoy, and with the place and name of each ship that uses it, on paper too.
- Silence never passes for good news. Each topic says if it has no cautions, and names the ships that have no notes in use on it, and those whose own notes hide their sisters' cautions.
- Making, changing or ending a convoy never changes a note, or what any ship uses or borrows. Sailing together doesn't make ships sisters.
- It has 1 to 12 ships of the register, none twice. A ship may be in several convoys.

**The records**
- A ship is in at most one sister group, and no two ships have the same IMO number.
- Nobody loses a note or a refit because its ship was removed. Only a ship with no notes, refits, group or convoy can be.
- No note or refit is dated in the future, by the calendar in Finland.
- A refit affects at least one topic.
- When two people change a refit or a convoy, neither's change is lost without being shown.

## Other rules that a user would notice
- There are six fixed topics: towing, engine response, deck fittings, steering, behavior in ice, and bridge and lights.
- A refit's date is its last day of work, and a note from that day is history.
- A note stays on the ship that it was written for. To move one, withdraw it and write it again.
- A note's standing follows the day that it was observed, and not the day that it was written or corrected.
- Removing or correcting a refit can bring notes back from history, and lets borrowing start again.
- If another editor changes a refit's topics while it's being corrected, saving is stopped once, and only the topics that they changed are marked. A topic that either ticked is ticked, and one that either unticked is unticked. If that leaves none, one has to be ticked.
- Within a topic, cautions come first, and then the most recently observed.
- A topic whose own notes hide cautions says how many each sister has, with her name, IMO number and link. Its tile has the total, apart from her own cautions. Both are printed. The marks in the register and a group's table leave them out.
- Retiring a note takes a reason of up to 200 characters, which can't be blank. Its label has the editor's present name and the day in Finland. A note that's also from before a refit is labeled only as retired.
- A retired note can't be retired again. To change the reason, restore it first.
- Any editor can restore a retired note at any time, and it then stands as if it had never been retired. Enabling its author doesn't restore it, and nor does their correcting it.
- Where she has a retired note and nothing to rely on, the topic's tile and mark say "None in use". Her sisters' briefings read as if a retired note had never been written.
- A printed briefing is dark on white, even in night colors, and a note that runs on to another sheet has its label there too. It has the history that was unfolded, and says how many notes the rest has.
- On paper, a note of more than 100 lines has spaces for its line breaks.
- A convoy's briefing prints in the same way, and each mark then has its meaning in words under it.
- "Cautions as text" on a ship's briefing shows plain text, which follows changes as the briefing does and isn't printed. Its first line has her name, her IMO number and today's date in Finland, by the device's clock.
- While the page can't be brought up to date, that line has no date, and ends `Warning: this couldn't be brought up to date, and may lack newer cautions.` Any screen that's printed has the same at the top of its first sheet. That includes the time that a save has gone unanswered, since it holds up everything else.
- Dismissing a notice doesn't end that warning. On a ship's or a convoy's briefing, it lasts until the page has just what the server does. On other screens, it lasts until the server answers and no notice says otherwise.
- Each caution then has one line, in the briefing's order, as in `Towing: Her bulb fouls our stern. (2027-02-10; Aino; Polaris; Ridged ice)`, with the icebreaker and conditions only where they were given. A borrowed one's line ends with its label. With none, a line says `No cautions are in use.`
- After the cautions, the text has a line for each topic and sister whose cautions her own notes hide. Its last line names any topics that have no notes in use, own or borrowed.
- Within a line of the text, each run of spaces, tabs and line breaks becomes one space. Unicode's other line breaks count, and its other spaces, such as the no-break one, stay as typed.
- Copy puts just that text on the clipboard and says so, or says that the browser refused. If the text then changes, it says that what was copied is out of date.
- A note's Correct and Withdraw buttons are always side by side.
- An officer adds at most 300 notes, ships and convoys in a Finnish day, counting those that have since been withdrawn or ended. Changing or ending a convoy doesn't count. An editor has no limit.
- An IMO number has seven digits, and its check digit has to be right.
- An editor can change a ship's name and IMO number even if she has notes.
- Dates before 1950 are refused, to catch a mistyped year.
- Two sister groups can't have the same name. A ship has to leave her group before she joins another.
- Dissolving a group keeps its ships, with their notes and refits.
- Escape asks before it discards a form that has been changed, and Cancel doesn't. A correction stays open when someone else's change takes its note off the screen.
- Enter in the search opens a briefing only if just one ship matches, and she also matches without her group's name. Apart from any words that match her IMO number or call sign, all have to be in her present name, or all in one former name. Commas separate former names.
- A convoy's ships are found as in the register. Typing and Enter add one only where they would open her there, so a ship that's already in the convoy still counts as a match. Any other that's listed can be chosen with the arrows or a click.
- A convoy isn't saved while its search field still has something typed in it, since that ship may never have been added.
- If someone else changes a convoy that's being edited, saving is stopped once to show both changes together. If one of them only took ships out, the form then has the other's list without those. If each added or moved a ship, and their lists differ, it shows both in full and asks which to keep, and saves nothing until that's answered. Only the outcome counts, so taking a ship out and adding her in another place is a move.
- A convoy's name has up to 60 characters, and can't be blank or show as nothing. Two convoys may have the same name.
- Convoys are listed with the most recently changed first, each with its ships, who last made or changed it, and when. Saving one as it was doesn't count as a change.
- Ending a convoy asks first, and deletes it.
- A convoy's briefing begins with its ships in sailing order, each with the marks that she has in the register. Within a topic, the most recently observed caution comes first. It says that it leaves out plain notes and history.
- Where a ship's own notes hide cautions, a convoy's briefing gives the total that's on her tile, even if it shows some of them for another ship.
- A change made from a screen that's out of date never silently overwrites someone else's, unless it's a second invitation of one address.
- People can change the name that their notes are signed with. Someone who is invited or disabled holds their name too.
- Names count as the same if they differ only in case, spacing or characters that don't show. A person's name can't show as nothing, turn the text around, or mix Latin letters with another alphabet's. Apart from letters, it may have digits, spaces, hyphens, apostrophes, periods, commas and parentheses.
- Other names that look alike, such as Elias and EIias, count as different. Namesakes and imitations that an earlier release let in stay until one of them changes their name.
- Inviting an address again before it has accepted ends the old link, and replaces the name, the role and the sender, even if another editor sent the first.
- An editor whom a new ADMIN_EMAIL adds is "Fleet editor", with a number if that's taken.
