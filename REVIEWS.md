# Reviews

## 2027-01-09, of ac10fd0
Three bugs were found, and each takes unusual input. No briefing had a wrong or missing note, and nothing saved was lost.

These were tried on the built server, with Chromium for the page, and were right apart from what's listed below:
- The cautions as text of 36 drawn briefings, against a plain model, with every kind of line break, markup and hidden characters. The text also followed a change while it was selected.
- Forms under a reload, Back, repeated Escape, a double click, a colleague's change and another person's sign-in. Dragging a convoy's ships, Enter in both searches, decimal commas, and a phone's width.
- An officer calling an editor's routes, blank and odd fields, one address in two cases, and ADMIN_EMAIL set to an invited or disabled person's. A kill during eight writers lost none of the 2,485 notes that had been answered.
- 120 sisters with 10,000 notes, where every query took under a second.
- 288 PDFs of drawn briefings and convoys, on A4 both ways and enlarged, none of which lost any of a note.

Upgrading an earlier release's data, and browsers other than Chromium, weren't tried.

### Bugs, worst first
**1. In the cautions as text, an officer can sign a caution as a colleague.**
- Input: Aino writes a towing caution on Kaisla, "Her bulb fouls our stern.", observed on 2026-02-10, from Polaris, in "Ridged ice". Mikko changes his name to `Aino, Polaris` under Your account. He writes the towing caution "Do not tow her at all.", with the same day and conditions and no icebreaker. Open "Cautions as text".
- Right answer: his line can be told from hers, or the name is refused. NOTES.md says that nobody writes a note in another's name, and the pilot and the log get nothing but this text.
- What it did: it accepted the name, and signed both lines alike. If he then changes his name back, what was copied still blames her.
  ```
  Towing: Her bulb fouls our stern. (2026-02-10, Aino, Polaris, Ridged ice)
  Towing: Do not tow her at all. (2026-02-10, Aino, Polaris, Ridged ice)
  ```

**2. One borrowed note with very many lines stops a briefing from printing.**
- Input: Tern and Skua are sisters. Skua gets one engine response caution: "Slow astern.", 1,900 line breaks and "Keep clear.", which is within the 2,000 characters, as from a key that's held down. Print Tern's briefing to a PDF on A4.
- Right answer: it prints in seconds, as Skua's own briefing and a convoy of theirs do with the same note. Or else the note is refused. Only its author could withdraw it.
- What it did: Chromium hadn't finished after 3 minutes. With 1,500 line breaks it takes 0.2 s. It also hangs with 800 on A4 landscape, and with 400 on A5 landscape.

**3. In large print, a retired caution runs on to sheets that don't have its label.**
- Input: a ship has 15 cautions, each "Keep the wire short, since she sheers." from 1 to 50 times, some with a line for each. Their author is disabled, and each is retired with a reason of about 200 characters of plain English. Unfold her history, and print on A4 portrait at a scale of 200%.
- Right answer: "History only, retired by…" is on each sheet that has some of a note. NOTES.md says that a note that runs on to another sheet has its label there too.
- What it did: in three such briefings, 10 of 31, 20 of 39 and 13 of 31 sheets had a retired caution's words and no label. At 175% and below, each had it. It also happens at 100% on A5 landscape, with a reason of 200 capital Ws.

### For the owner to decide
Each of these follows NOTES.md or the ticket, or is a gap that README.md names, but could hurt someone.
1. **Should the text say when it may be out of date?** With the link down, a colleague added a ship's first caution. Her text still said `No cautions are in use.`, its "as of" date moved on with the device's clock, and Copy said "Copied." The page warns that it couldn't be brought up to date, but neither the text nor a printed briefing carries that warning.
2. **Should Enter ignore a lone digit or letter that's somewhere in a ship's numbers?** "Polar Star 4" opens Polar Star, IMO 9000041, and "Nordic Gull V" opens Nordic Gull, call sign V2GL. So an officer who looks up a numbered namesake that isn't in the register can get another ship's briefing. A part of a word does the same, as "Isla" opens Kaisla.
3. **Should there be a limit on one ship's notes, or a way to delete a flood?** The daily limit only slows one. With 9,000 of the longest notes on one ship, which is 30 days' allowance, the server still answers, though her briefing is 82 MB. With 12,000, the register's first page, her briefing, her group, her convoy and the latest notes all fail with 507, "needs more than a request's memory limit". So no screen is left from which to retire or withdraw them.
4. **Should the text drop characters that turn writing around?** The ticket keeps them as typed. A caution that ends in U+202E looks normal in the briefing, but in the text the rest of its line reads backward, including its date and "Borrowed from her sister".
