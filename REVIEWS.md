# Reviews

Bugs 1, 2, 5 and 6 below have since been fixed, and so has the reply beside words that it didn't answer. The owner has decided that a cashier's own download stays as it is. The other findings stand.

## 2027-01-09, after "Download a record as a spreadsheet"

I read the server, the page and the claims, and played scenes on the real page and server: changes of hours and clocks, two managers on one explanation, a demotion or a sign-out with a screen open, lost and late calls on the roster, odd addresses and names, 120 days in one record, and some thirty odd texts in a download. On the built server I had three cashiers file twice at once, killed and restarted it, asked for files as a stranger and as another cashier, and saved them in Chromium. I found no wrong verdict, no lost data and no leak. No spreadsheet was at hand, so I only read the files.

Each case below starts in a new store on Monday, March 1, 2027, with Morning, Afternoon and Night at 06:00, 14:00 and 22:00, where Ann has filed at 06:00 with only the trash poor.

### Bugs, worst first

**1. A cashier is marked as missing a report that the app never let them file.**
- Input: on Monday, Meg moves the shifts to 07:00, 15:00 and 23:00, and puts Bo on Tuesday's Afternoon and Night. Bo files on Tuesday at 15:00. Meg then changes the hours to Night 00:00, Morning 08:00 and Afternoon 16:00, so Tuesday's Night lasts an hour. Bo opens Check in at 23:00.
- Right: he can file that report at some time, or else hasn't missed it. NOTES.md says that the last shift of the old hours "is judged like any other", however short, and that the screen says when he can file.
- Seen: the screen says "you can file it at 11:30 PM", and at 23:29 he's refused. At 23:30 that report has closed, and the form that appears is for Wednesday's Night, which he then files. His record's download has "Missed report" for Tuesday's Night, and "Next report missing" for his Afternoon. Cy, who might cover, is promised 11:30 PM too.
- With no change of hours: in Chicago, with shifts at 01:00, 03:00 and 12:00, someone who stays on into the 01:00 shift on March 14 is told 1:30 AM, which is when its report closes.

**2. A space after a shift's name splits its figures, and the overview names the wrong shift.**
- Input: each report is on time. On Monday, Bo finds the trash poor and Cy all fine. On Tuesday, Ann finds all fine and Bo the shelves poor. Meg then saves the hours with "Night " for "Night", as a phone's keyboard might leave it. Cy finds all fine. On Wednesday, Ann finds all fine, Bo the shelves poor and Cy all fine. On Thursday, Ann finds the trash poor.
- Right: "Problems start most often on the Morning shift: 2 slips in 3 judged shifts", which is what it says without the space. Night has 1 in 3. The roster, and the rule that a day's shifts have different names, both take the two spellings for one shift.
- Seen: "Problems start most often on the Night shift: 1 slip in 1 judged shift." Each heat map has two rows that read "Night". Changing only the capitals, to "NIGHT", splits it too.

**3. Download saves no file for someone with a very long name in some scripts.** This one is minor.
- Input: Meg invites someone whose name is 85 Thai letters, or 100 emoji, which the limit of 100 characters allows. She presses Download on their record, in Chromium on Linux.
- Right: a file is saved, as it is for every record.
- Seen: none is. With 70 Thai letters or 100 Latin ones, it's saved.

**4. Some text that looks like a date or a number gets no apostrophe.** This one is minor too.
- Input: a shift's name, a note or an explanation that is just `March 3`, `Mar-3`, `6 AM` or `12`.
- Right: NOTES.md says that an apostrophe goes before text that a spreadsheet would turn into a number or a date.
- Seen: those are written bare, while `6-2`, `10:30` and `1.50` are marked.

### For the owner to decide
These follow NOTES.md or README.md, or fall in a gap that they leave. I tried each one, and it could hurt someone.
- **A download can show a reply beside words that it didn't answer.** Ann writes "Delivery came", Meg replies "That's excused", and Ann changes hers to "I left early for a film". The row reads `I left early for a film,That's excused`. The screen gives both times, but the file doesn't, and the first words are gone.
- **A download doesn't show that a rating was changed.** Bo files all fine at 14:00, and at 14:59 changes the coffee station to poor. Ann's row says "Let slip", with no sign of what he first said, which matters in a disputed write-up.
- **A cashier's own download has no "Next cashier" or "Covered for",** though the ticket asks for them. That's the open question in NOTES.md.
- **A formula behind a separator and a space isn't marked,** as in the note `a; =1+1`. It could only run in a spreadsheet that both splits the cell there and trims spaces. A typed list, on the other hand, gets an apostrophe before each "- item".
- **New hours can move someone's shift by most of a day, with no warning.** Cy is on Tuesday's Night. On Monday at 21:00, Meg changes to Night 00:00, Morning 08:00 and Afternoon 16:00. His shift now starts in three hours and not in 25, Meg is told nothing, and by morning he has a "Missed report" for good.
- **Someone who comes 35 minutes early can file the wrong shift's report.** Bo never files Afternoon's, and Cy, who is on Night, files at 21:25. That makes Afternoon Cy's own late shift, clears Bo's miss, and keeps Cy from Night's report until 22:30. The form warns, but it can't be undone.
- **The cashier before can take the report of one who is 30 minutes late.** Ann files Afternoon's at 14:30, and so rates her own work. Bo, who is on it, is then refused, and has no record of how he found the store.
- **A late change of rating dodges a verdict.** Bo changes one at 21:20, and isn't blamed for the shelves that he leaves poor. Ann loses her "Fixed" for the trash.
- **Someone who is disabled at 14:01 has missed the 14:00 report,** though they could no longer sign in.
- **One report that's filed while the server's clock is 20 days fast stops all filing** until that day really comes. Nobody can remove it.
- **A manager who is disabled can still get in** by a spare manager's account whose invitation they accepted beforehand.

## 2027-01-09, a second look

The code is the same as above, so those four bugs stand. I looked where that review didn't.
- In scenes: three years of reports, invitations and reset links that are stale or sent twice, two managers on the hours form, a form that's offline or hidden as the first hour ends, tabs left open for 32 hours, a shared tablet, the tables' search, filter, sorting and pages, a narrow phone, random clicking, a full disk and a power cut.
- On the built server: data from the release before "Close three ways to cheat", data files that are cut short, missing or behind a link, a second server on the same data, an ADMIN_EMAIL that's in use, and mail that's down and comes back.

I found no wrong verdict, no lost data and no leak. I didn't try out/backup or a real mail relay. Each case starts as those above do.

### Bugs, worst first
Both are minor, and they're numbered on from the four above.

**5. After two corrections, a shift's screen misleads about when a rating was changed.**
- Input: Bo files all fine at 14:10, changes the coffee station to poor at 14:20, and adds a note at 21:00. Meg opens Ann's shift.
- Right: the screen doesn't date the change of rating to 21:00. By NOTES.md, a change at that time would blame nobody, so it's just what a dispute would turn on.
- Seen: "Corrected at 9:00 PM. Coffee station: first rated fine. The note was added." Ann has "Let slip", which is right, but it reads as blame from a change that was seven hours late. 2:20 PM is shown nowhere.
- The other way round: Bo files all fine at 14:00, changes the coffee station at 16:00, and at 17:00 puts it back and adds a note. The card says "Late", "Filed by Bo at 2:00 PM" and "Corrected at 5:00 PM. The note was added." So it shows a note as all that made the report late, which NOTES.md says never happens. Nothing shows that he changed a rating, though the form says that his manager will see what he changed.

**6. Two people can be given names that read the same.**
- Input: Meg renames Ann to `Sam Lee`, and Bo to `Sam  Lee`, with two spaces. Bo files all fine at 14:00, and Cy finds the coffee station poor at 22:00.
- Right: the second name is refused, as `sam lee ` is, since their shifts would be mixed up. NOTES.md speaks only of capitals and spaces at the ends, but the page draws two spaces as one.
- Seen: it's accepted. The overview says "Began with Sam Lee" and has two rows for "Sam Lee", and the roster offers "Sam Lee" twice. An invitation also accepts it, or the name with a no-break space, or `Ann` with a zero-width space after it, as pasted text may have.

### For the owner to decide
I tried each one. None breaks NOTES.md, but each could hurt someone.
- **A manager can answer their own explanation.** Max, a second manager, lets the coffee station slip and explains it. His shift's screen gives him no reply form, but the inbox does, and he replies "Excused". It's then no longer unread for Meg, she has no form to reply with, and his download has `Machine broke,Excused` with no sign of who replied.
- **A manager can't correct a reply, but a later one erases it.** Once Meg has replied, even to the wrong person, no screen lets her change or remove it. If the cashier then changes their explanation and she replies again, her first reply is gone.
- **A shared tablet stays signed in as the last cashier.** The screen that Ann gets after filing doesn't prompt her to sign out, and an idle session still works after 19 days. At 13:35, whoever picks the tablet up can read her explanation and change one of her ratings. That makes her report late for good, in her name.
- **Someone can miss a shift that they were put on a minute before.** Meg puts Bo on Afternoon at 13:59. From 14:00 she can't undo it, and he gets a "Missed report" unless someone files.
- **A store can't be closed for a day.** With shifts at 06:00 and 14:00 and nobody in on Sunday, Saturday's closer is never judged, and what Monday's opener finds poor is untraced.
- **An email address can't be changed.** Inviting Ann at a new one is refused for her name, and under another name it would start a second record. So if she loses both her mailbox and her password, she can't get back to her own.
- **An expired invitation still shows as "Invited",** 19 days on. The invitee's "Forgot your password?" then sends nothing, and no screen tells the manager.
- **An invitation from the older release outlives its sender,** as NOTES.md says. After the upgrade, Meg disabled Max, and the link that he'd sent to a spare address still made a manager.
