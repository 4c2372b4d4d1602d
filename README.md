# How You Left the Store

A convenience store's cashiers rate the shelves, coffee station, trash and register as fine or poor as they take over. Each report is compared with the next, to see what each shift **fixed**, **kept up**, **inherited** or **let slip**.

- **A cashier** checks in with five taps, sees their own record and coming shifts, and can explain any shift that they worked or missed.
- **A manager** sees how the store stands, who tends to repair things, when problems start, and the shift where each one began. They also plan the roster, so that a missing report has a name, and read and answer the explanations.
- **Any record downloads as a CSV file,** for a pay review or a disputed write-up. A cashier's own copy leaves out what their screens do, such as other people's names.

NOTES.md has the rules.

## Its limits
- **The app can't tell who was really at the counter,** or whether a rating is honest. It knows only whose account filed a report, and when. A cashier who stays on rates their own work, which is marked as a double.
- **A late report spares its own cashier a verdict.** It judges nobody, so someone who expects a bad one can file or change a rating late, which also costs the shift before its verdicts. The overview shows how many late reports each cashier has.
- **A report is only missed if someone was on its shift.** An empty place names nobody, and can't be filled in afterwards. Someone who is covered has missed nothing, however often that happens.
- **A download is made in memory.** Ten years of four shifts a day in one record, all explained and answered at length, made 57 MB in a quarter of a second. One of 134 MB was refused for its size, and a shorter period still worked.
- **Two people's names can still look alike** if one borrows a letter from another alphabet, such as a Cyrillic "а" for a Latin "a". Only differences of capitals, blank space and characters that don't show are caught.
- **Capitals go by Unicode's general rules,** which don't pair the Turkish "ı" with "I", or "i" with "İ". So a shift's or a person's name counts as another if one of those is changed.
- **Removing a manager doesn't remove anyone who has already accepted their invitation,** so look through People when you do.

## Starting it

    ADMIN_EMAIL=you@example.com ADMIN_PASSWORD=… stet run --watch

Open http://127.0.0.1:8081, sign in with those, set the store's hours, and invite your cashiers from People, in the menu under your name. Once they've accepted, put them on shifts in Roster. `stet run` prints each invitation's link in place of mailing it. The server also starts with no settings, but nobody can sign in until it has a manager.

    stet prove --thorough
    stet test --thorough --scripts    # needs Node 22.15 or later, and Chromium

## What's proved
Here, the *open* shift is the one whose report can be filed now, and a *place* is a shift's spot on the roster. A report is *late* if it's filed, or a rating is changed, more than an hour into its shift.

All of these rules rely on the store's calendar, which is only tested: each shift's day, name and start, when its report closes, and where a period such as "7 days" begins.

**Saved data** (src/rules.stet). These hold for every way of changing it, including any that's added later. Each is also checked as a change is saved.
- A report is filed in its cashier's name, for the open shift. Apart from a new store's first, no report opens more than half an hour before its shift.
- Whoever filed a report can't file the very next one until that shift is half an hour old, or its report closes within 15 minutes. Until then, if someone is on the shift, only they can file it.
- Only a manager can change a place on the roster. From the store's first report on, nobody can once its shift has started or has a report.
- A report keeps the time of its filing or its latest change of rating, which is what makes it late. A change to the note alone doesn't move that time, and nothing moves it back.
- Once a rating is changed, even back again, the report keeps that fact and the time of the latest such change. A change to the note alone doesn't add, move or remove them.
- Only its cashier can correct a report, and nobody can once a later one is filed. It's never removed, and what it first said stays.
- Only a shift's cashier can explain it. If its report is missing, only the person who was on it can. Only a manager can reply, set the hours or change a name.
- Someone who has reports or places has a name, and keeps it. That every account has a name is only tested, and checked whenever a report is filed or a place is moved.
- An invitation can't be recorded in another manager's name. That its sender is recorded at all is only tested. That it ends when they stop being a manager isn't proved, but is checked on every save.
- The saved time zone loads, and a day has two to four shifts, which start at least two hours apart by the clock (share/timetable.stet). That their names differ, and that good hours are accepted, is only tested.
- New hours take over after the latest report, so a shift that has one keeps its day, name and start. On which day they take over is only tested.

The server won't start on older rows in which a report or a place has no name or a time zone doesn't load. The other rules are only about changes.

**What's accepted** (src/check_in.stet, src/explanations.stet, src/changes.stet)
- A report for the open shift is accepted and saved as it was sent, with three exceptions: that shift or a later one has a report, it's been explained as missed, or the cashier has to wait, as above.
- The check-in screen is told to wait just when the cashier has to, and no later shift has a report. It's given a time at which their wait is over, and which is at least 15 minutes before the next report opens. That a report stays open until then, and what a refusal says of the wait, are only tested.
- A cashier's correction is accepted and saved until the report locks, unless it comes from a screen that's out of date.
- A cashier's explanation of a shift that they worked or missed is accepted and saved, unless it's blank or from such a screen, and it changes no report or place. They and every manager can then read it, and any reply.
- The inbox leaves out no unread explanation, and changing one that a manager has read makes it unread again. That it stays so through further changes is only tested.
- Changing the words that a manager has answered marks the reply as being to an earlier version. Marking it as read keeps the mark, and a new reply ends it. A shift's screen, the inbox, a record and a download's rows are all given that same mark. That it lasts through further changes, how it's worded, and which replies from an older release get it, are only tested.
- A manager's reply is saved as they typed it, on the shift that they were shown. When it's accepted or refused is only tested.
- A name is refused just when it's someone else's and not already theirs. That inviting and renaming both make that check, and which spellings count as the same, is only tested.

**The roster** (src/roster.stet, src/changes.stet, src/shift_log.stet)
- Choosing someone changes one place and nothing else, and that place has the day and shift name that the screen sent. That a good choice is accepted, and the five-week limit, are only tested.
- Nobody is chosen for a shift, or copied to one, without a check that they can work. That the check turns away disabled and invited people is only tested.
- Filling a week changes only empty places that can still be changed, and says how many. Whom it copies, and that it leaves none out, is only tested.
- Taking someone off the roster empties just those of their places that can still be changed. That disabling them does so is only tested.
- Moving places to new hours puts nobody on another day or shift name. That a change of hours moves them all, and how many it says were dropped, is only tested.
- A report is missed just when it's missing, an earlier one was filed, and someone was on its shift, and it's missed by that person. The log names them just then, and names the person covered just when someone else filed.
- Someone's coming shifts are their own places that have no report, from the open shift on.

**Verdicts and problems** (share/verdicts.stet, src/judging.stet, src/tracing.stet)
- An area that was poor on arrival is never "let slip", and each of the four verdicts goes with its own pair of ratings.
- A shift is judged just when it and the very next shift have reports, and neither is late. Its verdicts come from those two, whatever the roster says. NOTES.md says when a report from an older release counts as late.
- An unjudged shift is given a true reason. If it has two, that's the one about its own report. A report isn't called missing while it can still be filed.
- A shift's own screen, the log, a record, the inbox and the overview all get the same verdicts or reason for it.
- A report whose ratings differ from its first, or that a correction made late, is always shown as having had a rating changed, with the time that it holds for that. The wording, and which time is read from an older release's report, are only tested.
- A shift that has a report opens for its cashier and every manager, whatever the server's clock says. A cashier who opens a shift that has none is sent no report.
- A problem is traced through an unbroken run of poor ratings, to a shift that was judged to have let it slip, and that shift's cashier is the one who's named. It's untraced just when the shift before that run is unjudged. The reason that's shown for that is only tested.
- It's "fixed" just when the report after it found the area fine, "lost track" just when that report is missing, and otherwise "still poor". Someone is named for the repair just when their shift was judged to have made it.
- The list of problems leaves out no poor rating in its period, and has no problem twice. A manager who opens a shift gets a problem for each area that it found poor.

**Figures** (share/tally.stet, src/overview.stet, src/starts.stet, src/records.stet)
- The store's tally counts each area of each judged shift in the period once, under its own verdict.
- A cashier's tally and repair rate count their own judged shifts and no others. Their record has each shift that they worked or missed in the period, once.
- The overview counts each late report in the period once, in all and for its own cashier, even one with no judged shift. It counts each missed report once too, for the person who missed it.
- Each slip is in the heat maps' cells for its own shift's name, weekday and area, and both maps add up to what was let slip. A shift is named as the worst just when there are others to compare, and it has more slips per judged shift than each of them. Names that the roster takes for the same have one row, which is spelled as on the latest of its judged shifts. That those are the names which differ only in capitals or in spaces at their ends is only tested.

**Downloads** (src/download.stet)
- Whoever can open a record can download it, and nobody else. A download is a query, so it can't change anything.
- The facts for its rows are gathered correctly. Each of a record's shifts gets one row, oldest first, with the record's verdicts or reason. A row has its own shift's ratings, note, explanation and reply, and the very next report's ratings, as they are now. It names the person covered and the next cashier, where the reader may know them.
- Writing those rows into the file is only tested: that it has all of the chosen period's, what each cell says, that no text breaks a row, and the file's name. So it's tested, and not proved, that the file has the same shifts and verdicts as the screen.
- Whatever was typed, no formula begins where a spreadsheet might start a cell. That goes by what Stet's csv library knows of spreadsheets, and no real one was tried. It doesn't cover a formula behind a space or a NUL. At the start of a text, such a formula gets an apostrophe, which is only tested. Further in, as in `a; =1+1`, it gets none.

**Privacy** (src/privacy.stet, src/access.stet)
- Nothing that a cashier is sent, even a refusal, reveals any saved data but the following, and nothing that they save brings more into view:
  - the hours, and which shifts have reports
  - their own name, places, reports and explanations, and the replies to those
  - the report after each shift that they worked, but not who filed it
- Checking in may tell them two more things: that someone is on the open shift, but not who, and that it's been explained as missed, which needs a clock that's been set back. No refusal reveals that someone else has explained any other shift.
- That covers the eleven calls by which a cashier can reach the store's data, and a new one needs its own proof. It leaves out signing in and passwords, how long a reply takes, panics, live updates, and whatever a manager chooses to tell them.
- Explanations and replies can be read only through one function, which checks who is asking.

The proofs say nothing of a call that panics or runs out of memory, and they stop at the server's answer, before it's sent and drawn. They take on trust Stet's store, its time zones, and its word on who is calling and who is a manager.

## What's only tested
- Days, years, periods, time zones and clock changes, the counts of reports filed and missing, who the overview says is due, whom a shift's own screen and the inbox name for a missed report or a cover, and that the log shows every shift. src/model.tests plays random weeks, and compares the screens' data with a plain model of the rules.
- All that the page draws, including the overview's latest report, the warnings about being late, and the marks for late, corrected, double and covered reports.
- That visitors are kept out, and cashiers kept from the managers' exports. src/access.tests fails if a cashier can use an export that it doesn't list. It tries every route as a stranger and as another cashier, and compares the replies with and without a secret.
- That removing a manager withdraws their invitations, and no others. src/invitations.tests plays random changes of staff against a plain model.
- Accounts, people who file, correct or plan at once, lost replies, crashes and a clock that's set back.

## The code
src/ is the server. Start with state.stet, which has the data, and its parts: rules.stet, access.stet, changes.stet and terms.stet. schedule.stet numbers the shifts, judging.stet and tracing.stet draw the conclusions, and most other files serve one screen each. privacy.stet and src/proofs/ are only for the prover. site/src/ is the page, and share/ has what both use. After changing a saved type, run `stet accept`.

The page uses Stet's look, data_table, dialog, menus, combobox, toasts, tooltips, avatar and icons. The heat maps are plain `<table>`s and not data_table's, since they're charts with nothing to sort or filter. The roster is a card for each shift, like the log, and not a data_table, since it's a calendar with nothing to sort. Its people are picked with plain `<select>`s and not combobox or menus, since a store's staff is a short list and a phone has its own picker for one. The period is chosen with the look's segmented buttons and not tabs, since it filters one view. Times are written out and not left to relative_time, since they have to be the store's. The roster's past days are behind a plain button, since they belong to the same list as the rest. A download is a query whose text the page saves, and not a route with server/sheets, so that the privacy proofs cover it like any other export.

## Putting it online
Stet's pages are experimental.

For a hosting service, run `stet release --verify --target x86_64-linux-gnu` and then `stet deploy docker`, which adds a Dockerfile and out/backup. Ship everything in out/, and give it these settings. `stet doc DEPLOY BACKUPS` has the rest.
- HOST=0.0.0.0 serves other machines, and PORT is 8080 by default. HOSTS lists the names that people call it by, separated by commas, such as store.example.com. The server refuses any other, apart from an address or a local name such as localhost.
- STET_BEHIND_PROXY=https says that a proxy in front of it handles TLS. With no proxy, as on a local network, set it to `none`. Passwords and cookies then travel unencrypted.
- DATA is the folder that it saves in, which has to be on a disk that lasts. After the first start, set DATA_THERE=1, so that it won't start empty if that disk is missing. Back it up with `out/backup --from FOLDER --to NEW_FOLDER`, and never with cp.
- ADMIN_EMAIL and ADMIN_PASSWORD add the first manager. Use an address that's yours, since its mail can reset the password. Managers can demote or disable each other. If none can sign in, a new address adds another.
- SMTP is the mail relay's HOST:PORT, or `log` to print the mail, and SMTP_LOGIN is user:password@HOST if it needs a login. MAIL_FROM is the sender's address, and SITE_URL is where a mail's links lead. Nobody can be invited without mail.
