# Reviews

## 2027-01-09, after "Download a record as a spreadsheet"

I read the server, the page and the claims, and played scenes on the real page and server: changes of hours and clocks, two managers on one explanation, a demotion or a sign-out with a screen open, lost and late calls on the roster, odd addresses and names, 120 days in one record, and some thirty odd texts in a download. On the built server I had three cashiers file twice at once, killed and restarted it, asked for files as a stranger and as another cashier, and saved them in Chromium. I found no wrong verdict, no lost data and no leak. No spreadsheet was at hand, so I only read the files.

Each case below starts in a new store on Monday, March 1, 2027, with Morning, Afternoon and Night at 06:00, 14:00 and 22:00, where Ann has filed at 06:00 with only the trash poor.

### Bugs, worst first

**1. A cashier is marked as missing a report that the app never let them file.**
- Input: on Monday, Meg moves the shifts to 07:00, 15:00 and 23:00, and puts Bo on Tuesday's Afternoon and Night. Bo files on Tuesday at 15:00. Meg then changes the hours to Night 00:00, Morning 08:00 and Afternoon 16:00, so Tuesday's Night lasts an hour. Bo opens Check in at 23:00.
- Right: he can file that report at some time, or else hasn't missed it. NOTES.md says that the last shift of the old hours "is judged like any other", however short, and that the screen says when he can file.
- Seen: the screen says "you can file it at 11:30 PM", and at 23:29 he's refused. At 23:30 that report has closed, and the form that appears is for Wednesday's Night, which he then files. His record's download has "Missed report" for Tuesday's Night, and "Next report missing" for his Afternoon. Cy, who might cover, is promised 11:30 PM too.
- With no change of hours: in Chicago, with shifts at 01:00, 03:00 and 12:00, someone who stays on into the 01:00 shift on March 14 is told 1:30 AM, which is when its report closes.

**2. A space after a shift's name splits its figures, and the overview names the wrong shift.**
- Input: each report is on time. On Monday, Bo finds the trash poor and Cy all fine. On Tuesday, Ann finds all fine and Bo the shelves poor. Meg then saves the hours with "Night " for "Night", as a phone's keyboard might leave it. Cy finds all fine. On Wednesday, Ann finds all fine, Bo the shelves poor and Cy all fine. On Thursday, Ann finds the trash poor.
- Right: "Problems start most often on the Morning shift: 2 slips in 3 judged shifts", which is what it says without the space. Night has 1 in 3. The roster, and the rule that a day's shifts have different names, both take the two spellings for one shift.
- Seen: "Problems start most often on the Night shift: 1 slip in 1 judged shift." Each heat map has two rows that read "Night". Changing only the capitals, to "NIGHT", splits it too.

**3. Download saves no file for someone with a very long name in some scripts.** This one is minor.
- Input: Meg invites someone whose name is 85 Thai letters, or 100 emoji, which the limit of 100 characters allows. She presses Download on their record, in Chromium on Linux.
- Right: a file is saved, as it is for every record.
- Seen: none is. With 70 Thai letters or 100 Latin ones, it's saved.

**4. Some text that looks like a date or a number gets no apostrophe.** This one is minor too.
- Input: a shift's name, a note or an explanation that is just `March 3`, `Mar-3`, `6 AM` or `12`.
- Right: NOTES.md says that an apostrophe goes before text that a spreadsheet would turn into a number or a date.
- Seen: those are written bare, while `6-2`, `10:30` and `1.50` are marked.

### For the owner to decide
These follow NOTES.md or README.md, or fall in a gap that they leave. I tried each one, and it could hurt someone.
- **A download can show a reply beside words that it didn't answer.** Ann writes "Delivery came", Meg replies "That's excused", and Ann changes hers to "I left early for a film". The row reads `I left early for a film,That's excused`. The screen gives both times, but the file doesn't, and the first words are gone.
- **A download doesn't show that a rating was changed.** Bo files all fine at 14:00, and at 14:59 changes the coffee station to poor. Ann's row says "Let slip", with no sign of what he first said, which matters in a disputed write-up.
- **A cashier's own download has no "Next cashier" or "Covered for",** though the ticket asks for them. That's the open question in NOTES.md.
- **A formula behind a separator and a space isn't marked,** as in the note `a; =1+1`. It could only run in a spreadsheet that both splits the cell there and trims spaces. A typed list, on the other hand, gets an apostrophe before each "- item".
- **New hours can move someone's shift by most of a day, with no warning.** Cy is on Tuesday's Night. On Monday at 21:00, Meg changes to Night 00:00, Morning 08:00 and Afternoon 16:00. His shift now starts in three hours and not in 25, Meg is told nothing, and by morning he has a "Missed report" for good.
- **Someone who comes 35 minutes early can file the wrong shift's report.** Bo never files Afternoon's, and Cy, who is on Night, files at 21:25. That makes Afternoon Cy's own late shift, clears Bo's miss, and keeps Cy from Night's report until 22:30. The form warns, but it can't be undone.
- **The cashier before can take the report of one who is 30 minutes late.** Ann files Afternoon's at 14:30, and so rates her own work. Bo, who is on it, is then refused, and has no record of how he found the store.
- **A late change of rating dodges a verdict.** Bo changes one at 21:20, and isn't blamed for the shelves that he leaves poor. Ann loses her "Fixed" for the trash.
- **Someone who is disabled at 14:01 has missed the 14:00 report,** though they could no longer sign in.
- **One report that's filed while the server's clock is 20 days fast stops all filing** until that day really comes. Nobody can remove it.
- **A manager who is disabled can still get in** by a spare manager's account whose invitation they accepted beforehand.
