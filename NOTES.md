# Notes

## Open questions
None.

## Rules that always hold
### Reports
- Each shift has at most one arrival report. It's filed in its cashier's own name, and only while
  it's open. Whoever files it is that shift's cashier.
- Whoever filed the report before has to *wait* to file the next, even a manager or someone who is
  on both shifts. If someone is on the shift, everyone else has to wait too. The wait ends half an
  hour into the shift, or 15 minutes before its report closes if that's sooner, and nobody waits if
  that's no later than the report opens. Whoever waits gets no form, but is told when the wait ends,
  and a refusal says which of those two ends it has. They then have at least 15 minutes to file,
  unless someone else files first, the hours are changed, or the server's clock has been set back.
- Only its cashier can correct a report. What they first said, and when they last changed it, stay
  on record.
- Once a rating has been changed, even if it was put back, the report says so, with the time of the
  latest such change. A correction to the note alone never moves that time, and none is made up.
- A report locks when any later one is filed. Nobody can change it then, even a manager.
- A report is never removed or handed to someone else, and its cashier's name is kept.

### The hours and the roster
- The store's saved time zone is always a real one. A day always has two to four shifts, which have
  different names and start at least two hours apart.
- Changing the store's hours never changes the day, name or start of a shift that has a report.
- Two shift names are *the same* if they differ only in capitals, or in the spaces at their ends.
  That holds in the hours, the roster, the heat maps and "When problems start", so respelling a name
  changes no figure. The last two spell it as on the latest of its shifts judged in the period.
- A shift has one *place*, with one person on it or nobody. Only a manager can change it, and nobody
  can once the shift has started or has a report.
- Only someone who has accepted their invitation and isn't disabled is put on a shift, and only
  through this week and the next four. Disabling them empties those of their places that can still
  be changed, for good.
- When the hours change, a place follows its day and shift name. If there's no such shift any more,
  it's dropped for good. Nobody is put on another day or shift name than the manager was shown.
- A missing report is *missed* by the person who was on that shift when it started, and by nobody
  else. It stays missed, whatever they explain.
- A report that's filed by anyone but the person on the shift is a *cover*. The shift is the filer's,
  and the person covered has missed nothing.

### Verdicts
- Each area of a shift is judged by its own report and the next shift's: poor then fine is *fixed*,
  fine then fine is *kept up*, poor then poor is *inherited*, and fine then poor is *let slip*.
  Neither the roster nor an explanation ever changes a verdict or a problem.
- Nobody is blamed for something that was already poor when they arrived.
- A report is *missing* once it's too late to file it. That leaves two shifts unjudged, and no
  others: the one that ends at that handover, and the one that begins there.
- A report is *late* if it's filed, or any of its ratings is changed, more than an hour after its
  shift starts. Putting the rating back doesn't undo that, and changing only the note never makes it
  late. The form warns of it first. A late report gives nobody blame or credit, so it leaves the same
  two shifts unjudged. Its ratings still make up problems, and one that it found first began "during
  or before" its shift.
- A problem is traced to the shift that found the area fine and left it poor. It's never traced
  across a missing report. It names the shift where it began, or the one that fixed it, only if that
  shift was judged. Otherwise it's untraced, or fixed with nobody named.
- A problem is *lost track of* once the report after it is missing, and is *still poor* while that
  report can yet be filed.
- A tally counts each area of each judged shift once, for that shift's own cashier. The heat maps
  add up to what was let slip.

### Replies
- No screen or download passes off a reply as the answer to words that were written after it. Once
  its explanation has changed, a reply is *marked* as being to an earlier version: on the shift's
  screen, in the inbox, in the "Manager replied" badge, and by "(To an earlier version) " at the
  start of a download's Reply cell. Only a new reply ends the mark, and a manager is offered the form
  for one until then. Marking it as read doesn't, and nor does changing the words back.

### Downloads
- A record's download has the same shifts and verdicts as its screen, for the chosen period, and
  changes nothing.
- Nothing that anyone typed can break one of its rows, or run as a formula in a spreadsheet.

### Who may see and do what
- **A visitor** can only sign in, or choose a password by a mailed link. Nobody joins uninvited.
- **A cashier** files and corrects their own reports, and sees their own record and places. They see
  the report that follows each shift that they worked, without its cashier's name. They can open a
  shift that they missed, where they're shown no report. They see no other report, and nobody else's
  record or explanation.
- A cashier may learn whether a shift has a report, and that someone is on the open one. They're
  never told who is on anyone else's shift, or that a report was a cover. No refusal tells them that
  someone else has explained a shift, except the open one.
- A cashier can download their own record, and it tells them no more than those shifts' screens do.
  So "Covered for" is empty, "Next cashier" is empty unless they stayed on themselves, and a shift
  that they missed has no ratings and no next cashier.
- **A manager** can do all that a cashier can, and sees every shift, record and explanation. Only a
  manager sets the hours, sees and plans the roster, replies to explanations, and invites, renames,
  promotes or disables people.
- Only a shift's cashier, or the person who missed it, can write or change its explanation.
- An invitation stops working when its sender stops being a manager. Disabling or demoting them
  withdraws each one that hasn't been accepted, for either role, and nothing brings it back. An
  invitation belongs to whoever sent it last.

## Other rules that you'd notice
### Days and hours
- A shift lasts until the next one starts, and belongs to the day on which it starts. All times are
  the store's, and a date outside its current year shows its year.
- A shift's report opens 30 minutes before it starts, and closes when the next one opens.
- New hours begin on the next day, or a day later if that day's first report would be open already,
  by the old hours or the new. They never begin before hours that are already waiting. Until the
  first report is filed, they apply at once.
- The last shift of the old hours lasts until the first of the new, however long or short that makes
  it. If its report then closes before it starts, its place is fixed from then on.
- Shifts before the store's first report aren't counted as missing, so nobody misses them.
- "7 days" is the open shift's day and the six before it, and the longer periods count likewise.

### Checking in, and a shift's screen
- The check-in form doesn't show the previous report, or verdicts that give it away, so a cashier
  rates what they see. It says that what's already poor never counts as your slip, and that fixing
  it counts for you, and promises no more than that.
- Someone's coming shifts include the open one, until it has a report.
- Two reports in a row by one cashier are a *double*, which counts, and is marked on the first
  shift's screen.
- A report may have a note of up to 300 characters.
- A report gives the time of its last correction too, if that isn't its last change of rating.
- An unjudged shift says why. If it has two reasons, it gives the one about its own report. A missed
  shift has one notice, which says who missed it and that it's unjudged.
- A shift's verdicts can change until the report after it has locked, and the shift says so.

### The roster
- Its weeks run from Monday, and "this week" goes by the date in the store. It opens with the days
  before that date folded away, behind one button.
- Filling a week copies who was on the week before, and not who filed. It fills only empty places
  that can still be changed, skips disabled people, and says how many it filled.
- The manager is told how many places a change of hours dropped. Until the first report is filed,
  even a place whose shift has started follows the new hours, since nobody can have missed it.
- If two managers choose for one place, the later choice stands.

### The overview and records
- While the open shift has started and has no report, the overview says so, and who's on it, if anyone.
- The overview counts the period's late reports among those filed, and apart from the missing ones.
  It says how many were each cashier's, and how many each missed, even one with no judged shift.
- A repair rate is what someone fixed, out of what they found poor on their judged shifts.
  Cashiers are ranked by it.
- "When problems start" names the shift with the most slips per judged shift, and gives both numbers.
  It names none in a tie, or if no other shift name was judged.
- If an area is poor on both sides of a missing report, that's two problems, since it may have been
  fixed in between. The second is untraced.
- A record lists missed shifts among those worked, and counts them apart.

### Explanations
- An explanation has up to 1,000 characters, and so has its one reply. It can be changed at any time,
  but not removed. Its first words are then gone, any reply stays, and it's unread again.
- The inbox has every unread explanation, and the 20 read ones whose shifts are newest.
- "Mark as read" can't be pressed while a reply is typed.

### Downloads
- A download is a CSV file, named as in "Ann 2027-03-01.csv" for the date in the store, or in UTC
  until the hours are set. It has a heading row, and a row for each shift worked or missed, oldest
  first. Its twenty columns are Day, Shift and Status; found, left and verdict for each area; and
  Covered for, Next cashier, Note, Explanation and Reply. A cell with nothing to show is empty.
- There, found and left are the shift's report and the very next one, as last corrected, even if the
  shift is unjudged. The note is its own report's.
- An apostrophe goes before text that a spreadsheet would run, and before some that it would turn
  into another value, such as "6-2", "10:30", "1.50" and "007". It doesn't go before a plain whole
  number such as "12", or a date or time with words in it, such as "March 3" or "6 AM", so a
  spreadsheet may convert those.
- One also goes before a sign such as = or - that follows a comma, a semicolon, a tab or a line
  break, in case the spreadsheet splits its cells there. Text that opens with such a sign loses any
  blank space at its ends, and NUL characters are dropped, since either could hide a formula.

### People
- Someone whose account is disabled keeps their record.
- An invitation or a renaming can't give someone another person's name, ignoring capitals, spaces
  at the ends and characters that don't show, and counting any run of blank space as one space.
  Disabled and invited people count. Names are saved as typed. Those that are shared already may
  stay, and each manager that the server's settings add is called "Manager" until they're renamed.

### If the server's clock is set back
- While it's behind the latest report, no report can be filed, and nobody is told to wait for one.
  Every screen shows the reports that are ahead of it.
- While it's in a shift whose missed report has been explained, that report can't be filed, nor its
  place changed. Its check-in screen may still give a time to file, since it mustn't show that
  there's an explanation.

### Data from earlier releases
- A report that was corrected before changes of rating were dated is late if it was filed late, or
  if that correction was late and its ratings differ from those first filed. If they differ, it says
  that one was changed and that the time wasn't recorded, even after its note is corrected, and
  otherwise it says nothing of a change of rating. But if an earlier release saved a later note on
  it, it holds the correction before that note as its change of rating, and gives that time.
- A reply from before marks were saved is marked if its explanation is unread again, or has been
  changed and is dated no earlier than the reply.
