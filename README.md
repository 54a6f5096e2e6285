# Whose Application Is Next

Applicants pool their filing and decision dates, to see which week's pile a slow office has reached and who seems to have been skipped.

A moderator lists the permits. An applicant adds the day they filed, confirms now and then that they're still waiting, and records the day they hear back. Each filing week is drawn as a bar of decided, waiting and silent cases. The latest week that's mostly decided is the *front*, and each applicant is told how many weeks ahead of it or behind it they stand. They also get the typical wait, and an email before their case goes silent. NOTES.md has the rules.

## Starting it

    ADMIN_EMAIL=you@example.com ADMIN_PASSWORD=… stet run --watch

Open the address that it prints, sign in, and list a permit under Permits. Anyone can then join, with a code that `stet run` prints in place of mailing it. An admin makes moderators under People, and can demote or disable any other admin. It needs Node 22.15 or later, and the tests also need Chromium and Python 3.

    stet prove --thorough && stet test --thorough --scripts

## What's proved
Of every mutation and job (src/state.stet):
- Only its applicant adds, changes or deletes a case, and only a moderator or an admin changes the permits.
- No date is saved that hasn't begun anywhere on Earth, and a confirmation has the time at which it was made. Working out that latest date is only tested.
- A case starts under an open permit and stays there, and a permit that has cases isn't removed. No account goes over the limit on cases, though that the limit is 20 is only tested.

Of the functions that do the counting (share/):
- A case is silent exactly when it's undecided and has gone thirty days unconfirmed.
- Each case is counted once, in the pile of its Monday-to-Sunday week.
- A week is reached exactly when it has at least three cases that aren't silent, and over half of those are decided. The front is the latest such week.
- A standing is the number of weeks between a case's week and the front. A case seems skipped exactly when it's waiting, isn't silent, and was filed in a week before the front.

## What's only tested
- That the queries give those functions the right cases and time, and that the screens show their answers.
- That no reply tells anyone else whose a case is, or what its note says. The table of cases is private to its module, whose src/access.stet hands out only nameless dates and the caller's own cases. It isn't made of `Private` rows, since those show their owner, which is the secret here.
- That an account has one case for a permit in a week, and that nobody hears back before they filed. The store also checks both on every write.
- The typical wait, the lists of cases, the reminders and the accounts.

Nameless isn't anonymous. Whoever runs the server can tell from its files and log whose a case is. Someone who knows your filing date may recognize it, and on a quiet site a moderator could notice a new account and a new case arriving together.

## Finding your way
- share/ does the counting. src/ is the server, which starts at state.stet, and site/src/ is the page, which starts at app.stet.
- src/town.tests is a small queue, worked out by hand, that the page tests read back.
- The page uses Stet's look, data table, dialogs, tabs, menus, combobox, tooltips, toasts and icons. Stet has no chart, so that's our own. It scrolls instead of using extra/zoomable, which would shrink its labels to fit. Confirmations show a date instead of widgets/relative_time, since the deadline is a date too.
- Run `stet accept` after a saved type changes.

## Putting it online
Stet's pages are experimental, and `stet doc KNOWN.pages` lists their known bugs.

For a hosting service, run `stet release --verify --target x86_64-linux-gnu` and then `stet deploy docker`, which adds a Dockerfile and out/backup. Ship everything in out/, and give it these settings. `stet doc DEPLOY BACKUPS` has the rest.
- HOST=0.0.0.0 serves other machines, and PORT is 8080 by default. HOSTS lists the names that people call it by, separated by commas, such as queue.example.com or a router's nas.lan or nas.fritz.box. The server refuses any other, apart from an address or a local name such as localhost.
- STET_BEHIND_PROXY=https says that a proxy in front of it handles TLS. With no proxy, as on a local network, set it to `none`. Passwords and cookies then travel unencrypted.
- DATA is the folder that it saves in, which has to be on a disk that lasts. After the first start, set DATA_THERE=1, so that it won't start empty if that disk is missing. Back it up with `out/backup --from FOLDER --to NEW_FOLDER`, and never with cp.
- ADMIN_EMAIL and ADMIN_PASSWORD add an admin. Use an address that's yours, since its mail can reset the password. If no admin can sign in, a new address adds another.
- SMTP is the mail relay's HOST:PORT, and SMTP_LOGIN is user:password@HOST if it needs a login. MAIL_FROM is the sender's address, and SITE_URL is where a mail's links lead.
