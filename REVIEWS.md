# Reviews

## 2027-01-09, of e7584c8
This looked where the review below didn't, and doesn't repeat its findings, none of which has been mended. Four more bugs were found. They need two people editing at once, an early release's data, or one setting. No briefing had a note that the saved data didn't call for, and no note was lost.

These were tried on the built server, with Chromium for the page, and were right apart from what's listed below:
- Upgrading the data of five earlier releases after a kill, and going back. Each kept its notes, refits, groups, people and sessions. A release that couldn't keep the newer data refused to start.
- A journal that's cut short, damaged or missing, and a second server on one folder, each of which stops it from starting. A folder reached through a link. When no more could be written, it refused the note and kept all 1,495 that it had answered.
- Invitations that were repeated, withdrawn, disabled or sent by someone since demoted. Old links and sessions after a change of password, and being demoted or disabled with a screen open.
- A colleague's change, or the record's removal, under the forms for refits, particulars, convoys and new notes. Saving a note through a restart and a 45-second outage, which saved it once.
- Plain HTTP on a local name, where Copy works. Slow links, down to 64 kbit/s, where a first visit drops a press of Sign in that's made before the script has come, but keeps what was typed.
- Searches with Nordic letters and punctuation, odd pages and dates, far time zones, markup in a note that the server draws, paging the latest notes while they change, and a briefing of 3,000 notes, which opened in 2 s.

Backups weren't tried, since this toolchain can't make out/backup. Nor were a real mail relay, or browsers other than Chromium.

### Bugs, worst first
**1. Two changes to a convoy can give a sailing order that neither person chose, or drop one's choice of place.**
- Input: a convoy is Tern, Skua, Gull. Aino opens "Change the convoy" and adds Kaisla, last. Before she saves, Eero saves either (a) Gull, Tern, Skua, or (b) Kaisla, Tern, Skua, Gull. Aino presses Save, is stopped, and presses it again.
- Right answer: in (a), Gull, Tern, Skua, Kaisla, or else it asks. In (b) it asks which order to keep, as NOTES.md says it does when both put a convoy in another order. NOTES.md also says that the stop shows both changes, and that nobody's is silently overwritten.
- What it did: in (a) it moved Kaisla to second in her form, and saved Gull, Kaisla, Tern, Skua. In (b) it saved Tern, Skua, Gull, Kaisla, and her form never showed that Eero had put Kaisla first. Both times it said only "this has changed since you opened it", and asked nothing.

**2. An invitation from an early release outlasts its sender.**
- Input: on 952eea5, the editor Eero invites Pia as an editor. Upgrade to this release and disable Eero. Pia then opens her link, within its week.
- Right answer: it's refused, as one sent from 5ebc48f or later is. NOTES.md says that an invitation works only while its sender is still an editor and isn't disabled.
- What it did: she chose a password, and signed in as an editor. One sent from 826cbde was accepted too. This matters only to a service that's still on a release that old, or has just left one.

**3. When two editors change a refit's topics, the form points to the wrong one.**
- Input: Tern has an ice note from 2019, and a refit of engine response in 2020. One editor opens Correct on it and ticks Towing. Another adds Behavior in ice, and saves. The first presses "Save the correction".
- Right answer: the form shows that the change was to Behavior in ice, or at least marks no other topic.
- What it did: it outlined "Bridge and lights" in red, which nobody had touched, above "This changed while you were editing. Keep mine / Use theirs". Behavior in ice stayed unticked and unmarked. "Keep mine" then took ice off the refit, which put the note from 2019 back in use.

**4. With SMTP=log, nobody can be invited once the server is online.**
- Input: follow "Putting it online" in README.md with no relay, by setting `HOSTS=nas.lan STET_BEHIND_PROXY=none SMTP=log`. Invite an officer.
- Right answer: the mail is printed, as that section says. Or else README.md says that this works only on one's own machine.
- What it did: it refused with "This site can't send email yet.", as it did "Forgot your password?". The same happens with `HOSTS=notes.example.com STET_BEHIND_PROXY=https`. The log says that SMTP=log is only for development.

### For the owner to decide
1. **Should a screen that's open during an upgrade ask for a reload?** A briefing opened on 5ebc48f went on following changes from this release, with no notice. It called a retired note "from before the refit" on a ship that had no refit, and didn't count her sister's hidden caution.
2. **Should Restore be refused if the note's words have changed?** An editor was being asked "Restore this note by Mikko?" when Mikko, enabled again, rewrote it. Restore put the new words in use. Retire refuses in that case, and README.md can be read as saying that Restore does too.
3. **Should a Skolt Sámi name be allowed?** "Jouni Kääʹpp" is refused with "Type the name in one alphabet, with no symbols or hidden characters." Its ʹ, U+02B9, is a part of that language's spelling. North Sámi letters are accepted.
4. **Should the marks work in a system's high-contrast colors?** With forced colors, "Her own notes" and "No notes" look exactly alike in the register and in its key. The dot for a caution still shows.

## 2027-01-09, of ac10fd0
Three bugs were found, and each takes unusual input. No briefing had a wrong or missing note, and nothing saved was lost.

These were tried on the built server, with Chromium for the page, and were right apart from what's listed below:
- The cautions as text of 36 drawn briefings, against a plain model, with every kind of line break, markup and hidden characters. The text also followed a change while it was selected.
- Forms under a reload, Back, repeated Escape, a double click, a colleague's change and another person's sign-in. Dragging a convoy's ships, Enter in both searches, decimal commas, and a phone's width.
- An officer calling an editor's routes, blank and odd fields, one address in two cases, and ADMIN_EMAIL set to an invited or disabled person's. A kill during eight writers lost none of the 2,485 notes that had been answered.
- 120 sisters with 10,000 notes, where every query took under a second.
- 288 PDFs of drawn briefings and convoys, on A4 both ways and enlarged, none of which lost any of a note.

Upgrading an earlier release's data, and browsers other than Chromium, weren't tried.

### Bugs, worst first
**1. In the cautions as text, an officer can sign a caution as a colleague.**
- Input: Aino writes a towing caution on Kaisla, "Her bulb fouls our stern.", observed on 2026-02-10, from Polaris, in "Ridged ice". Mikko changes his name to `Aino, Polaris` under Your account. He writes the towing caution "Do not tow her at all.", with the same day and conditions and no icebreaker. Open "Cautions as text".
- Right answer: his line can be told from hers, or the name is refused. NOTES.md says that nobody writes a note in another's name, and the pilot and the log get nothing but this text.
- What it did: it accepted the name, and signed both lines alike. If he then changes his name back, what was copied still blames her.
  ```
  Towing: Her bulb fouls our stern. (2026-02-10, Aino, Polaris, Ridged ice)
  Towing: Do not tow her at all. (2026-02-10, Aino, Polaris, Ridged ice)
  ```

**2. One borrowed note with very many lines stops a briefing from printing.**
- Input: Tern and Skua are sisters. Skua gets one engine response caution: "Slow astern.", 1,900 line breaks and "Keep clear.", which is within the 2,000 characters, as from a key that's held down. Print Tern's briefing to a PDF on A4.
- Right answer: it prints in seconds, as Skua's own briefing and a convoy of theirs do with the same note. Or else the note is refused. Only its author could withdraw it.
- What it did: Chromium hadn't finished after 3 minutes. With 1,500 line breaks it takes 0.2 s. It also hangs with 800 on A4 landscape, and with 400 on A5 landscape.

**3. In large print, a retired caution runs on to sheets that don't have its label.**
- Input: a ship has 15 cautions, each "Keep the wire short, since she sheers." from 1 to 50 times, some with a line for each. Their author is disabled, and each is retired with a reason of about 200 characters of plain English. Unfold her history, and print on A4 portrait at a scale of 200%.
- Right answer: "History only, retired by…" is on each sheet that has some of a note. NOTES.md says that a note that runs on to another sheet has its label there too.
- What it did: in three such briefings, 10 of 31, 20 of 39 and 13 of 31 sheets had a retired caution's words and no label. At 175% and below, each had it. It also happens at 100% on A5 landscape, with a reason of 200 capital Ws.

### For the owner to decide
Each of these follows NOTES.md or the ticket, or is a gap that README.md names, but could hurt someone.
1. **Should the text say when it may be out of date?** With the link down, a colleague added a ship's first caution. Her text still said `No cautions are in use.`, its "as of" date moved on with the device's clock, and Copy said "Copied." The page warns that it couldn't be brought up to date, but neither the text nor a printed briefing carries that warning.
2. **Should Enter ignore a lone digit or letter that's somewhere in a ship's numbers?** "Polar Star 4" opens Polar Star, IMO 9000041, and "Nordic Gull V" opens Nordic Gull, call sign V2GL. So an officer who looks up a numbered namesake that isn't in the register can get another ship's briefing. A part of a word does the same, as "Isla" opens Kaisla.
3. **Should there be a limit on one ship's notes, or a way to delete a flood?** The daily limit only slows one. With 9,000 of the longest notes on one ship, which is 30 days' allowance, the server still answers, though her briefing is 82 MB. With 12,000, the register's first page, her briefing, her group, her convoy and the latest notes all fail with 507, "needs more than a request's memory limit". So no screen is left from which to retire or withdraw them.
4. **Should the text drop characters that turn writing around?** The ticket keeps them as typed. A caution that ends in U+202E looks normal in the briefing, but in the text the rest of its line reads backward, including its date and "Borrowed from her sister".
