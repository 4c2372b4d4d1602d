# How You Left the Store

A convenience store's cashiers rate the shelves, coffee station, trash and register as fine or poor as they take over. Each report is compared with the next, to see what each shift **fixed**, **kept up**, **inherited** or **let slip**.

- **A cashier** checks in with five taps, sees their own record, and can explain any of their shifts.
- **A manager** sees how the store stands, who tends to repair things, when problems start, and the shift where each one began. They also read and answer the explanations.

NOTES.md has the rules, and the questions that the brief leaves open.

## Starting it

    ADMIN_EMAIL=you@example.com ADMIN_PASSWORD=… stet run --watch

Open http://127.0.0.1:8081, sign in with those, set the store's hours, and invite your cashiers from People, in the menu under your name. `stet run` prints each invitation's link in place of mailing it. The server also starts with no settings, but nobody can sign in until it has a manager.

    stet prove --thorough
    stet test --thorough --scripts    # needs Node 22.15 or later, and Chromium

## What's proved
For every mutation, including any that's added later (src/rules.stet):
- A report is filed in its cashier's name, for the shift that's open. Working out which shift that is from the clock is only tested.
- Only its cashier can correct a report, and nobody can once a later one is filed. It's never removed, and what it first said stays.
- Only a shift's cashier can explain it, and only a manager can reply, set the hours or change a name.
- New hours take over after the latest report. That earlier shifts then keep their days and starting times is only tested.

For the functions that decide:
- A report for the open shift is accepted unless that shift or a later one has one. A cashier's correction is accepted until it's locked, though the mutation also refuses one from a screen that's out of date (src/changes.stet).
- An area that was poor on arrival is never "let slip", and each of the four verdicts goes with its own pair of ratings (share/verdicts.stet).
- A shift is judged just when it's given both reports (src/judging.stet). That each screen passes the right two is only tested.
- A problem is traced through an unbroken run of poor ratings, to a shift that was judged to have let it slip. It's untraced just when the report before that run is missing (src/tracing.stet).
- A cashier can open only their own shift, which comes with the next report, and only their own explanations. One function alone can look inside an explanation or a reply (src/access.stet).

The proofs take Stet's store on trust.

## What's only tested
- All that the screens show: the totals, repair rates, heat maps and log, and that the list of problems is complete.
- That no query gives anything away. src/access.tests tries every route as a stranger and as another cashier, and compares the replies with and without a secret.
- Time zones and clock changes, accounts, cashiers who file at once, lost replies and crashes.

Nothing can check that a rating is honest. A report that's late, corrected, or filed by the same cashier as the one before is marked for the manager.

## The code
src/ is the server. Start with state.stet, which has the data, and its parts: rules.stet, access.stet and changes.stet. schedule.stet numbers the shifts, judging.stet and tracing.stet draw the conclusions, and most other files serve one screen each. site/src/ is the page, and share/ has what both use. After changing a saved type, run `stet accept`.

The page uses Stet's look, data_table, dialog, menus, combobox, toasts, tooltips, avatar and icons. The heat maps are plain `<table>`s and not data_table's, since they're charts with nothing to sort or filter. The period is chosen with the look's segmented buttons and not tabs, since it filters one view. Times are written out and not left to relative_time, since they have to be the store's.

## Putting it online
Stet's pages are experimental.

For a hosting service, run `stet release --verify --target x86_64-linux-gnu` and then `stet deploy docker`, which adds a Dockerfile and out/backup. Ship everything in out/, and give it these settings. `stet doc DEPLOY BACKUPS` has the rest.
- HOST=0.0.0.0 serves other machines, and PORT is 8080 by default. HOSTS lists the names that people call it by, separated by commas, such as store.example.com. The server refuses any other, apart from an address or a local name such as localhost.
- STET_BEHIND_PROXY=https says that a proxy in front of it handles TLS. With no proxy, as on a local network, set it to `none`. Passwords and cookies then travel unencrypted.
- DATA is the folder that it saves in, which has to be on a disk that lasts. After the first start, set DATA_THERE=1, so that it won't start empty if that disk is missing. Back it up with `out/backup --from FOLDER --to NEW_FOLDER`, and never with cp.
- ADMIN_EMAIL and ADMIN_PASSWORD add the first manager. Use an address that's yours, since its mail can reset the password. Managers can demote or disable each other. If none can sign in, a new address adds another.
- SMTP is the mail relay's HOST:PORT, or `log` to print the mail, and SMTP_LOGIN is user:password@HOST if it needs a login. MAIL_FROM is the sender's address, and SITE_URL is where a mail's links lead. Nobody can be invited without mail.
