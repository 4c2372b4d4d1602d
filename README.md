# How You Left the Store

This web app shows a convenience store who leaves it in good order, and on which shift each problem began. As cashiers take over, they rate the shelves, coffee station, trash and register as fine or poor. The app compares each report with the next one, and gives the shift a verdict for each area:

| Found | Left | Verdict |
|-|-|-|
| Poor | Fine | Fixed |
| Fine | Fine | Kept up |
| Poor | Poor | Inherited |
| Fine | Poor | Let slip |

A shift gets no verdicts if either report is missing or *late*. A report is late if it's filed, or a rating is changed, more than an hour into its shift.

Cashiers see their own record and coming shifts, and can explain any shift that they worked or missed. Managers see who tends to repair things and when problems start. They also plan the roster, so that a missing report has a name, and answer the explanations. Any record can be downloaded as a spreadsheet. NOTES.md has the exact rules.

## From starting it to the first verdict
Run this in the project's folder, and open http://127.0.0.1:8081.

    ADMIN_EMAIL=you@example.com ADMIN_PASSWORD=try-the-store-today stet run --watch

A verdict takes two shifts' reports, so this trial takes about 50 minutes, most of it waiting. Its times suppose that it's now 9:40 AM. Move them all by the same amount to suit your clock.

1. Sign in with that email address and password. You're the store's manager.
2. Press **Set the hours**, and then **Remove the last**, which leaves two shifts. Have the first start at 9:00 AM and the second at 11:00 AM, check the time zone, and press **Save hours**.
3. Choose **People** in the menu under your name, and press **Invite someone**. Invite Ann, at ann@example.com. No mail is sent in this trial, and her link is printed in the terminal instead, between quotes.
4. Open that link in a private window, choose a password for Ann, and sign in as her. Before 10:00 AM, rate the trash poor and the rest fine, and press **File as Ann**.
5. The second shift's report opens at 10:30 AM. Some time in the next hour and a half, go back to the manager's window and press **Check in**. Rate the coffee station poor and the rest fine, and press **File as Manager**.
6. In Ann's window, press **My record**. She has **fixed** the trash, **let slip** the coffee station, and **kept up** the other two.

The trial is saved in the folder data/, so delete that to start again. A real store would also put its cashiers on shifts in **Roster**, and needs the settings under "Putting it online".

## Its limits
**Reports**
- The app can't tell who was at the counter, or whether a rating is honest. A cashier who stays on for the next shift rates their own work.
- A shared tablet stays signed in as the last cashier, even for weeks. Whoever picks it up can read their explanations and change their ratings, so have everyone sign out.
- Someone who expects a bad verdict can avoid it by filing or changing a rating late. That costs the shift before its verdicts too. The overview shows each cashier's late reports.
- A report can't be withdrawn. Someone who comes over half an hour early may file the previous shift's, if it has none. And once a cashier is half an hour late, the one before can file in their place.
- A store can't be marked as closed. After a day with no reports, the last shift before it is unjudged, and what's found poor next is untraced.
- If a report is filed while the server's clock is days ahead, nobody can file again until that day comes.

**The roster**
- A report only counts as missed if someone was on its shift, which can't be changed once it starts. So a person who is put on at the last minute, or disabled just after it starts, misses it. Someone who is covered has missed nothing, however often that happens.
- New hours can move someone's shift by most of a day with no warning, as when Night goes from 10:00 PM to 12:00 AM. Check the roster afterwards.

**Replies**
- A manager can't correct a reply. If the explanation changes and is answered again, the first reply is gone.
- A manager who works a shift can answer their own explanation, and other managers then see it as read.

**Accounts**
- An email address can't be changed, and an invitation that has expired still shows as "Invited".
- Removing a manager doesn't remove anyone who has accepted their invitation, such as a spare account of their own. Nor does it end an invitation that was sent before the app recorded senders. So look through People when you remove one.
- Two names can look alike if one borrows a letter from another alphabet. The Turkish "ı" and "İ" aren't matched with "I" and "i", in people's names or in shifts'.

**Downloads**
- A download doesn't show that a rating was changed, or who replied. In a dispute, look at the shift's screen too.
- A spreadsheet may turn a note such as "March 3" into a date, and a typed list gets an apostrophe before each "- item". A formula behind a semicolon and a space, as in `a; =1+1`, gets none, so it could run in a spreadsheet that splits the cell there and trims the space.
- The browser may save no file for someone whose name is very long, such as 85 Thai letters. A file of 134 MB was refused for its size, though ten years of long explanations made only 57 MB. A shorter period still works.

## What's proved
Stet's compiler has checked that these hold in every possible case, given the store's calendar.

**Reports**
- A report is saved as it was sent, in its cashier's name, and only for the shift whose report is open. One that's properly filled in is refused only if that shift or a later one has a report, the shift has been explained as missed, or the cashier has to wait.
- Whoever filed the last report has to wait, and so does anyone who is covering for someone else. The wait ends half an hour into the shift, or sooner if that's needed to leave 15 minutes before the next report opens.
- Only its cashier can correct a report, and only until a later one is filed. It's never removed, and what it first said stays on record.
- Once a rating is changed, even back again, the report keeps the time of the latest such change. Changing only the note never makes a report late.

**Verdicts and figures**
- A shift is judged just when it and the next one have reports, and neither is late. Otherwise it's given a true reason. Its own screen, the log, a record, the inbox and the overview all get the same answer.
- Nobody is said to have let slip what was already poor when they arrived.
- A problem names only the cashier whose shift was judged to have let it slip, and the one whose shift was judged to have fixed it. The list of problems leaves out no poor rating in its period.
- The tallies, repair rates and heat maps count each judged shift once, for its own cashier, shift name and weekday. The overview counts each late or missed report once, for its own cashier.

**The roster**
- Only a manager can change the hours, the roster or a name. New hours never move a shift that has a report.
- From the store's first report on, nobody can change who is on a shift once it has started. If its report is missing, that person has missed it, and nobody else has.
- Choosing someone changes only the day and shift that were chosen, and filling a week takes nobody off a shift.

**Explanations**
- Only a shift's cashier, or the person who missed it, can explain it, and that changes no verdict. Only a manager can reply.
- The inbox leaves out no unread explanation.
- Changing the words that a manager has answered marks the reply as being to an earlier version. Marking it as read keeps that mark, and a new reply ends it.

**Privacy and downloads**
- Nothing that a cashier is sent about the store, even a refusal, reveals more than this:
  - the hours, and which shifts have reports
  - their own name, shifts, reports and explanations, and the replies to those
  - the report after each shift that they worked, but not who filed it
  - as they check in, that someone is on that shift, or that it's been explained as missed
- Only someone who can open a record can download it. Whatever was typed, no formula begins right where a spreadsheet might start a cell. No real spreadsheet was tried.

The proofs stop at the server's answer, and say nothing of a request that crashes. They take on trust Stet's store, its time zones, and its word on who is signed in and who is a manager. The one about privacy leaves out passwords, live updates and how long an answer takes, and any call that's added later needs a proof of its own.

## What's only tested
These are tried on examples. Many are also compared with a plain model of the rules, over weeks of random events.
- The calendar is only tested. That's each shift's day, name and start, when its report closes, when new hours begin, where a period begins, and changes of the clocks.
- So is all that the screens draw, including their wording, warnings and badges.
- So are signing in, keeping visitors out, and keeping cashiers off the managers' screens. That removing a manager ends their invitations is tested, and also checked on every save.
- In the roster, tests cover who may be chosen and how far ahead, whom filling a week copies, and what disabling someone or changing the hours does to it.
- They cover which spellings count as the same name, and that inviting and renaming both refuse a name that's taken.
- They cover the counts of reports filed and missing, who is due, that the log shows every shift, the reason why a problem is untraced, and whom a shift's screen or the inbox names for a cover or a missed report.
- They cover when a manager's reply is accepted, and that an explanation stays unread, and its reply marked, through further changes.
- They cover writing a download's file, so that it has the same shifts and verdicts as the screen, and no text breaks a row.
- They cover corrections and replies that an earlier release saved, people who act at once, lost connections, crashes, and a clock that's set back.

## The code
The server is in src/, the page is in site/src/, and share/ has what both use.
- Start with state.stet, which lists the saved tables. Its parts read them (access.stet), edit them (changes.stet) and test every edit (rules.stet).
- schedule.stet numbers the shifts, and judging.stet and tracing.stet draw the conclusions. history.stet, standings.stet and starts.stet work out the overview's figures. Most other files serve one screen each.
- A claim is at the top of the function that it's about. privacy.stet, terms.stet and src/proofs/ are only for the prover.
- The tests' shared helpers are in helpers.tests and samples.tests, and the plain model is in model.tests.

These check a change. If it changes a saved type, run `stet accept` too.

    stet prove --thorough
    stet test --thorough --scripts    # needs Node 22.15 or later, and Chromium

The page uses Stet's look, data_table, dialog, menus, combobox, toasts, tooltips, avatar and icons. The heat maps are plain `<table>`s and not data_table's, since they're charts with nothing to sort or filter. The roster is a card for each shift, like the log, and not a data_table, since it's a calendar with nothing to sort. Its people are picked with plain `<select>`s and not combobox or menus, since a store's staff is a short list and a phone has its own picker for one. The period is chosen with the look's segmented buttons and not tabs, since it filters one view. Times are written out and not left to relative_time, since they have to be the store's. The roster's past days are behind a plain button, since they belong to the same list as the rest. A download is a query whose text the page saves, and not a route with server/sheets, so that the privacy proofs cover it like any other export.

## Putting it online
Stet's pages are experimental.

For a hosting service, run `stet release --verify --target x86_64-linux-gnu` and then `stet deploy docker`, which adds a Dockerfile and out/backup. Ship everything in out/, and give it these settings. `stet doc DEPLOY BACKUPS` has the rest.
- HOST=0.0.0.0 serves other machines, and PORT is 8080 by default. HOSTS lists the names that people call it by, separated by commas, such as store.example.com. The server refuses any other, apart from an address or a local name such as localhost.
- STET_BEHIND_PROXY=https says that a proxy in front of it handles TLS. With no proxy, as on a local network, set it to `none`. Passwords and cookies then travel unencrypted.
- DATA is the folder that it saves in, which has to be on a disk that lasts. After the first start, set DATA_THERE=1, so that it won't start empty if that disk is missing. Back it up with `out/backup --from FOLDER --to NEW_FOLDER`, and never with cp.
- ADMIN_EMAIL and ADMIN_PASSWORD add the first manager. Use an address that's yours, since its mail can reset the password. Managers can demote or disable each other. If none can sign in, a new address adds another.
- SMTP is the mail relay's HOST:PORT, or `log` to print the mail, and SMTP_LOGIN is user:password@HOST if it needs a login. MAIL_FROM is the sender's address, and SITE_URL is where a mail's links lead. Nobody can be invited without mail.
