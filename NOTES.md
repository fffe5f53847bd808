# Notes

## Open questions
1. **Is a note from the day of a refit "before" it?** A date can't tell. A refit's date is its last day of work, and a note from that day is shown as history, since relying on a stale note is the worse mistake.
2. **Should a ship's own note hide a sister's caution on the same topic?** The brief says that sisters only fill gaps, so it does, however old her own note is, and nothing says that a caution is hidden. The briefing links to each sister. It could also count their cautions.
3. **Who can mend a wrong note by an officer who has left?** Nobody, since the brief lets people correct only their own. Others can write a newer note beside it, but a wrong caution stays above any plain note, and her sisters go on borrowing it. The alternative is to let an editor withdraw the notes of a disabled account.
4. **May the editor write notes?** We assume so, as the editor is likely to be an officer too.
5. **Are six fixed topics enough?** They're towing, engine response, deck fittings, steering, behavior in ice, and bridge and lights. There's none for the crew, which sisters don't share.
6. **How alike may two people's names be?** A second Aino has to be invited as "Aino K" or the like. Some names that look alike still count as different, such as Elias and EIias with a capital I, or TOM written wholly in Cyrillic. Only letting the editor alone set names would close that. Namesakes and imitations that an earlier release let in stay until one of them changes their name, so look through People once.
7. **Is 300 notes and ships a day enough for an officer?** The brief sets no limit, but with none, one account could make the first screen fail for everyone in seconds. It would now take weeks of the longest notes on one ship or group, which the latest notes would show. Nobody else could remove them (question 3).
8. **Should an editor be able to change the IMO number of a ship that has notes?** They can, to mend a typing mistake. But a new name and number in effect move every officer's notes to another ship, and nothing shows that. The alternative is to fix the number once she has notes.
9. **Should a borrowed note's label have the sister's IMO number?** It has her name and a link. On paper, two sisters with one name can't be told apart.

## Rules that always hold
**Who may do what**
- A visitor who hasn't signed in sees nothing of the fleet. People get in only by an editor's invitation, which works only while its sender is still an editor and isn't disabled.
- An officer reads everything about every ship, adds a ship that's missing, and writes notes.
- Nobody writes a note in another's name.
- Nobody takes a name that someone else has, or is invited under one.
- Someone who has notes keeps a name to sign them with.
- Only its author corrects or withdraws a note. An editor is no exception.
- Only an editor changes sister groups.
- Only an editor records, corrects or removes a refit.
- Only an editor corrects or removes a ship.
- Only an editor sees people's email addresses, invites people and gives roles.

**The briefing**
- A ship's own notes on a topic are used wherever she has any that aren't history.
- A note observed before a refit of its topic is shown only as history, and only on its own ship.
- Where she has no notes of her own on a topic, she borrows those of her sisters, and of no other ship.
- A topic refitted on either ship is never borrowed between them, even for a note made after the refit, and even if both had the same refit.
- Every borrowed note is labeled with the sister that it was observed on, and history is labeled as history, on paper too.

**The records**
- A ship is in at most one sister group, and no two ships have the same IMO number.
- Nobody loses a note or a refit because its ship was removed. Only a ship with no notes, refits or group can be.
- No note or refit is dated in the future, by the calendar in Finland.
- A refit affects at least one topic.

## Other rules that a user would notice
- A note stays on the ship that it was written for. To move one, withdraw it and write it again.
- A note's standing follows the day that it was observed, and not the day that it was written or corrected.
- Removing or correcting a refit can bring notes back from history, and lets borrowing start again.
- Within a topic, cautions come first, and then the most recently observed.
- A printed briefing is dark on white, even in night colors, and a note that runs on to another sheet has its label there too. It has the history that was unfolded, and says how many notes the rest has.
- An officer adds at most 300 notes and ships in a Finnish day, counting those that have since been withdrawn. An editor has no limit.
- An IMO number has seven digits, and its check digit has to be right.
- Dates before 1950 are refused, to catch a mistyped year.
- Two sister groups can't have the same name. A ship has to leave her group before she joins another.
- Dissolving a group keeps its ships, with their notes and refits.
- Escape asks before it discards a form that has been changed, and Cancel doesn't. A correction stays open when someone else's change takes its note off the screen.
- Enter in the search opens a briefing only if just one ship matches, and she also matches without her group's name.
- A change made from a screen that's out of date never silently overwrites someone else's, unless it's a second invitation of one address.
- People can change the name that their notes are signed with. Someone who is invited or disabled holds their name too.
- Names count as the same if they differ only in case, spacing or characters that don't show. A person's name can't show as nothing, turn the text around, or mix Latin letters with another alphabet's. Apart from letters, it may have digits, spaces, hyphens, apostrophes, periods, commas and parentheses.
- Inviting an address again before it has accepted ends the old link, and replaces the name, the role and the sender, even if another editor sent the first.
- An editor whom a new ADMIN_EMAIL adds is "Fleet editor", with a number if that's taken.
