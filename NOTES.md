# Notes

## Open questions
None.

## Rules that always hold
### Reports
- Each shift has at most one arrival report. Whoever files it is that shift's cashier.
- A report is filed in the cashier's own name, and only while its shift's report is open.
- Whoever filed the report before has to *wait* to take a shift's report. That goes for managers too,
  and for someone who is on both shifts. If someone is on the shift, everyone else has to wait too.
- The wait ends half an hour into the shift, or 15 minutes before its report closes, whichever is
  sooner. If that's no later than the report opens, nobody waits.
- Whoever is told to wait for a report then has at least 15 minutes to file it, unless someone else
  files first or the hours are changed meanwhile. The one exception, below, needs a server's clock
  that's been set back.
- Only its cashier can correct a report. What they first said, and when they last changed it, stay
  on record.
- Once a rating has been changed, even if it was put back, the report says so, with the time of the
  latest such change. A correction to the note alone never moves that time, and none is made up.
- A report locks when the next cashier files theirs. Nobody can change it then, even a manager.
- A report is never removed or handed to someone else, and its cashier's name is kept. Someone who
  filed the wrong shift's report can only explain that.
- The store's saved time zone is always a real one, and its shifts always make up a day.
- Changing the store's hours never changes the day, name or start of a shift that has a report.

### The roster
- A shift has one *place*, with one person on it or nobody. Only a manager can change it, and nobody
  can once the shift has started or has a report.
- Only someone who has accepted their invitation and isn't disabled is put on a shift, and only
  through this week and the next four. Disabling them empties those of their places that can still
  be changed, for good.
- When the hours change, a place follows its day and shift name. If there's no such shift any more,
  it's dropped for good. Nobody is put on another day or shift name than the manager was shown.
- A missing report is *missed* by the person who was on that shift when it started, and by nobody
  else. It stays missed, whatever they explain.
- A report that's filed by anyone but the person on the shift is a *cover*. The shift is the filer's,
  and the person covered has missed nothing.

### Verdicts
- Verdicts and problems come from the reports alone, whatever the roster says.
- Each area of a shift is judged by its own report and the next shift's: poor then fine is *fixed*,
  fine then fine is *kept up*, poor then poor is *inherited*, and fine then poor is *let slip*.
- Nobody is blamed for something that was already poor when they arrived.
- A missing report leaves the shifts on both sides of it unjudged. Those are the shift that ends at
  that handover and the one that begins there, and no others.
- A late report never gives anyone blame or credit, so it leaves those two unjudged as well. A
  report is *late* if it's filed, or any of its ratings is changed, more than an hour after its shift
  starts. Putting the rating back doesn't undo that, and changing only the note never makes it late.
- A problem is traced to the shift that found the area fine and left it poor. It's never traced
  across a missing report. It names the shift where it began, or the one that fixed it, only if that
  shift was judged. Otherwise it's untraced, or fixed with nobody named.
- A report isn't missing until it's too late to file it. A problem is *lost track of* once the
  report after it is missing, and is *still poor* while that report can yet be filed.
- A tally counts each area of each judged shift once, for that shift's own cashier. The heat maps
  add up to what was let slip.
- An explanation never changes a verdict.
- Changing only the capitals of a shift's name, or the spaces at its ends, changes no figure.

### Replies
- No screen or download passes off a reply as the answer to words that were written after it.

### Downloads
- A record's download has the same shifts and verdicts as its screen, for the chosen period, and
  changes nothing.
- Nothing that anyone typed can break one of its rows, or run as a formula in a spreadsheet.

### Who may see and do what
- **A visitor** can only sign in, or choose a password by a mailed link. Nobody joins uninvited.
- **A cashier** files and corrects their own reports, sees their own record, and explains their own
  shifts. They see the report that follows each of their shifts, without its cashier's name. They
  see no other report, and nobody else's record or explanation. They may learn whether a shift has
  a report.
- A cashier also sees their own places, and can open and explain a shift that they missed, where
  they're shown no report. They're never told who is on anyone else's shift, even one that they
  covered. They may learn that someone is on the open one.
- No refusal tells a cashier that someone else has explained a shift, except the open one.
- A cashier can download their own record, and it tells them no more than those shifts' screens do.
  So "Covered for" is empty, "Next cashier" is empty unless they stayed on themselves, and a shift
  that they missed has no ratings and no next cashier.
- **A manager** can do all that a cashier can, and sees every shift, record and explanation. Only a
  manager sets the hours, sees and plans the roster, replies to explanations, and invites, renames,
  promotes or disables people.
- Only a shift's cashier, or the person who missed it, can write or change its explanation.
- An invitation stops working when its sender stops being a manager. Disabling or demoting them
  withdraws each one that hasn't been accepted, for either role, and nothing brings it back. An
  invitation belongs to whoever sent it last.

## Other rules that you'd notice
- A day has two to four shifts, which start at least two hours apart. Each lasts until the next one
  starts, so in a store that closes overnight, the opener's report judges the closer.
- A shift belongs to the day on which it starts, and all times are the store's.
- A date outside the store's current year shows its year.
- A shift's report opens 30 minutes before it starts, and closes when the next one opens.
- While the cashier before has to wait, their check-in screen has no form, and says when they can
  file. From then on it's a double, which counts, and is marked on the first shift's screen.
- A refusal says that the wait lasts until half an hour in, or until 15 minutes before the report
  closes if that's sooner.
- While a report is kept for the person on its shift, others get no form either, and are told when
  they can file if they're covering.
- The roster's weeks run from Monday, and "this week" goes by the date in the store.
- The roster opens with the days before the store's date folded away, behind one button.
- Filling a week copies who was on the week before, and not who filed. It fills only empty places
  that can still be changed, skips disabled people, and says how many it filled.
- Shift names match whatever their capitals or the spaces at their ends: in filling a week, in a
  change of hours, in the heat maps and in "When problems start". Those last two spell a name as on
  the latest of its shifts that was judged in the period.
- The manager is told how many places a change of hours dropped. Until the first report is filed,
  even a place whose shift has started follows the new hours, since nobody can have missed it.
- If a change of hours leaves a shift so short that its report closes before it starts, its place is
  fixed from then on.
- If two managers choose for one place, the later choice stands.
- Someone's coming shifts include the open one, until it has a report.
- Only managers see that a report was a cover. One who missed a shift still sees the report after it.
- While the open shift has started and has no report, the overview says so, and who's on it, if anyone.
- The check-in form doesn't show the previous report, or verdicts that give it away, so a cashier
  rates what they see. Their record and their own last shift still show those verdicts.
- If the next report is missing, a report locks when any later one is filed.
- A late report is accepted, shown and locked like any other, and its ratings make up problems.
- The overview counts the period's late reports among those filed, and apart from the missing ones.
  It says how many were each cashier's, and how many each missed, even one with no judged shift.
  Its total of missing reports includes shifts that nobody was on.
- A record lists and counts missed shifts apart from those worked.
- A missed shift's screen has one notice, which says who missed it and that it's unjudged.
- A download is a CSV file, named as in "Ann 2027-03-01.csv" for the date in the store, or in UTC
  until the hours are set. It has a heading row, and a row for each shift worked or missed, oldest
  first. Its twenty columns are Day, Shift and Status; found, left and verdict for each area; and
  Covered for, Next cashier, Note, Explanation and Reply. A cell with nothing to show is empty.
- There, found and left are the shift's report and the very next one, as last corrected, even if the
  shift is unjudged. The note is its own report's.
- In a download, an apostrophe goes before text that a spreadsheet would run, or turn into a number
  or a date. One also goes before a sign such as = or - that follows a comma, a semicolon, a tab or
  a line break, in case the spreadsheet splits its cells there. Text that opens with such a sign
  loses any blank space at its ends, and NUL characters are dropped, since either could hide a formula.
- "When problems start" names the shift with the most slips per judged shift, and gives both numbers.
  It names none in a tie, or if no other shift name was judged.
- Before a cashier files or corrects late, the form says what that will do.
- An unjudged shift says why. If it has two reasons, it gives the one about its own report.
- A report that was saved before changes of rating were dated is late if it was filed late, or if
  its last correction was late and its ratings differ from those first filed.
- Such a report, if its ratings differ, says that one was changed and that the time wasn't recorded,
  even after its note is corrected. If they don't differ, it says nothing of a change of rating.
  But if an earlier release saved a later note on it, it holds the correction before that note as its
  change of rating, and gives that time.
- A report gives the time of its last correction too, if that isn't its last change of rating.
- A problem that a late report found first began "during or before" that report's shift.
- A shift's verdicts can change until the report after it has locked, and the shift says so.
- New hours begin on the next day, or a day later if that day's first report would be open already,
  by the old hours or the new. They never begin before hours that are already waiting. Until the
  first report is filed, they apply at once.
- The last shift of the old hours lasts until the first of the new, however long or short that makes
  it, and is judged like any other.
- Shifts before the store's first report aren't counted as missing, so nobody misses them.
- If an area is poor on both sides of a missing report, that's two problems, since it may have been
  fixed in between. The second is untraced.
- A repair rate is what someone fixed, out of what they found poor on their judged shifts.
  Cashiers are ranked by it. The form says that what's already poor never counts as your slip, and
  that fixing it counts for you, and promises no more than that.
- An explanation that's changed after a manager has read it is unread again.
- "Mark as read" can't be pressed while a reply is typed.
- The inbox has every unread explanation, and the 20 read ones whose shifts are newest.
- A report may have a note, which a manager and the cashier of the shift before can read.
- An explanation can be changed at any time, but not removed. It has one reply at a time. If it's
  changed after a reply, the first words are gone and the reply stays.
- That reply is then marked as being to an earlier version: on the shift's screen, in the inbox, in
  the "Manager replied" badge, and by "(To an earlier version) " at the start of a download's Reply
  cell. Only a new reply ends the mark, and a manager is offered the form for one until then.
  Marking it as read doesn't, and nor does changing the words back.
- A reply from before that was recorded is marked if its explanation is unread again, or has been
  changed and is dated no earlier than the reply.
- "7 days" is the open shift's day and the six before it, and the longer periods count likewise.
- If the server's clock is set back behind the latest report, no report can be filed until it has
  caught up, and nobody is told to wait for one. Every screen still shows the reports that are ahead
  of it.
- If the clock is set back into a shift whose missed report has been explained, that shift's report
  can't be filed, nor its place changed. Its check-in screen may still give a time to file, since it
  mustn't show that there's an explanation.
- Someone whose account is disabled keeps their record.
- An invitation from before senders were recorded stays until it expires, or is sent again.
- An invitation or a renaming can't give someone another person's name, ignoring capitals, spaces
  at the ends and characters that don't show, and counting any run of blank space as one space.
  Disabled and invited people count. Names are saved as typed. Those that are shared already may
  stay, and each manager that the server's settings add is called "Manager" until they're renamed.
