# Whose Application Is Next

A slow office won't say how far it has got with its applications. In this web app, applicants pool their filing and decision dates, to see which week's pile it has reached and who seems to have been skipped.

A moderator lists the permits. An applicant adds the day they filed, confirms now and then that they're still waiting, and records the day they hear back. Others see that *case* without a name. If it goes thirty days unconfirmed, it's *silent* and isn't counted. The latest filing week that's mostly decided is the *front*, and each applicant is told how many weeks from it they stand, and how long the typical wait is.

A case that was fast-tracked or asked for papers is on a *track* with its own typical wait. If a week's reports look false, a moderator can mark it as *disputed*, which keeps it out of the front and the waits. NOTES.md has the exact rules.

## Trying it
You need Stet, and Node 22.15 or later. Start the server from this folder. It saves in data/, and prints its mail instead of sending it.

    ADMIN_EMAIL=admin@example.com ADMIN_PASSWORD=a-password stet run

A week needs cases from three people to be reached, so you'll play all three.

1. Open http://127.0.0.1:8080, press "Sign in or join", and sign in with that address and password.
2. Under Permits, press "List a permit". Give "Town hall" as the office and "Work" as the kind of permit, and press "List it".
3. Under Queues, open Work and press "Add my case". Say that you filed on November 2, 2026 and heard back on December 14, 2026, and press "See where I stand".
4. Press the circle at the top right, and sign out. Press "Sign in or join" and then "Create an account", and join as bo@example.com, with any name and the same password. The server prints the code that the form then asks for.
5. Add Bo's case as in step 3, filed on November 3, 2026 and decided on December 16, 2026.
6. Join as ann@example.com as in step 4. Add her case, filed on November 4, 2026, and leave the day that she heard back empty.

Two of that week's three cases are decided, so the page says that the office has reached the week of November 2. Ann's card says "At the front", and "The office has reached your week's pile. You could be next."

To make someone a moderator, sign in as the admin and open People.

## What's proved
This command runs the proofs and the tests, which also need Chromium and Python 3.

    stet prove --thorough && stet test --thorough --scripts

The proofs cover calls that return, and stop at the server's reply. They take Stet's word for what the store does, who is calling and what time it is.

- **Who may do what.** Only its applicant adds, changes, moves or deletes a case. Only a moderator or an admin changes the permits or disputes a week, and a dispute changes no case. Only an admin gets the list of people, sets someone else's name, or gets the permission that it takes to invite, disable or give a role.
- **What's saved.** A case's days are in order and not in the future, and a confirmation has the time at which it was made. A case is only added or moved to an open permit, and a move changes nothing else. No account goes over its limit on cases, no case or dispute outlasts its permit, and no permit or office gets a new name with a control character.
- **What's accepted.** Adding, confirming, deciding, correcting, moving or deleting a case, recording its news, and marking a week or lifting the mark are each accepted exactly when NOTES.md allows it. Each saves what was asked for. Changing one case changes no other, and the same goes for marks.
- **The counting.** A queue's bars, front, count of skipped cases and typical waits are what NOTES.md says, for all of that permit's saved cases and no others. Cases in a disputed week move neither the front nor a wait, and fast-tracked cases don't move the ordinary line.
- **What people are told.** The first screen's reply has a queue for every permit. An applicant gets each of their own cases once, with the right standing and likely day, and whether it's skipped or overdue. Each list under the chart has just the cases that it's for.
- **Whose a case is.** The queues, those lists, the public list of permits, your own cases and your count of cases to confirm give you the same reply, whoever the other cases belong to. They don't depend on those cases' notes, ids, reminders or order either.
- **Addresses.** Joining and inviting only ask for mail to an address that's plain ASCII.

## What's checked on every write
The server refuses to save a change that breaks one of these rules.
- An account has one case for a permit in a week. Adding, correcting and moving are also proved to refuse a second.
- A new account's address is plain ASCII, and its mailbox has no other account, unless it's ADMIN_EMAIL. These checks find a new account by the name that's saved with it.
- An admin's change leaves no invitation whose recorded sender isn't an active admin.

## What's only tested
- The screens show what the server says, and send what was typed. That includes the totals, what a card leads with, the searches and the reason given for a refusal.
- The other routes keep cases nameless, and tell only an admin about other people's accounts. No reply has the time of day of someone else's case, says that it's overdue, or tells when someone else joined.
- A moderator's changes to the permits are saved as asked, and keep the disputes of the permits that remain. Names that read alike are taken for one. Nobody is told who marked a week.
- The first screen has each permit once, under its own office. The counts of cases to confirm, and of each permit's cases, are right.
- Reminders go to the right person at the right time, and codes and invitations go to the address that was typed.
- The rest of the accounts work as NOTES.md says, such as which addresses are one mailbox, who last sent an invitation and when its link ends.
- Data that three older versions saved still opens.

## Its limits
**People can lie.** Three accounts can move the front. One account can set the typical wait of a quiet permit or track, and so who is told that they're overdue, since its twenty cases can outvote nineteen others. The remedy is to dispute those weeks. That sets aside their honest cases too, and a liar can pick another week or move the cases to another permit. One account can also hold the front back, by adding a waiting case to each week that's only just reached, and a dispute can't undo that.

**One person can get several accounts,** such as by adding dots to an address where its provider ignores them, as Gmail does. A domain that isn't ASCII has to be given in its "xn--" spelling, so an older account that has the other spelling may get a second.

**An invitation may never be mailed.** Inviting an address that the mailer refuses, such as b%o@example.com, is saved but mails nothing. Only the server's log says so.

**A permit can be listed twice.** Most accents matter, so "Résidence" and "Residence" can be two queues at one office, and older permits whose names read alike keep both queues. A moderator can close one, and its applicants can move their cases.

**Applicants have to trust the admins.** An admin can tell whose a case is, by disabling someone and seeing which case goes silent, or by watching an account and a case arrive together. Any admin can demote or disable another. That leaves the invitations that were accepted, and those sent before senders were recorded, so look through People afterward.

**Nameless isn't anonymous.** Whoever runs the server can tell from its files and log whose a case is. Someone who knows one of your days may recognize your case, follow it if it's moved, and work out whether it's overdue. Anyone who keeps watching a queue can work out a case's time of day.

## Putting it online
Stet's pages are experimental. For a hosting service, run `stet release --verify --target x86_64-linux-gnu` and then `stet deploy docker`, which adds a Dockerfile and out/backup. That second command needs Stet's full download, and `stet help deploy` lists the other places to run it. Ship everything in out/, and give it these settings.
- HOST=0.0.0.0 serves other machines, and PORT is 8080 by default. HOSTS lists the names that people call it by, separated by commas, such as queue.example.com or nas.lan. The server refuses any other, apart from an address or a local name such as localhost.
- STET_BEHIND_PROXY=https says that a proxy in front of it handles TLS. With no proxy, as on a local network, set it to `none`. Passwords and cookies then travel unencrypted.
- DATA is the folder that it saves in, which has to be on a disk that lasts. After the first start, set DATA_THERE=1, so that it won't start empty if that disk is missing. Back it up with `out/backup --from FOLDER --to NEW_FOLDER`, and never with cp.
- ADMIN_EMAIL and ADMIN_PASSWORD add an admin. Use an address that's yours, since its mail can reset the password. If no admin can sign in, a new address adds another. The server stops if it would have to add one whose address isn't plain ASCII.
- SMTP is the mail relay's HOST:PORT, and SMTP_LOGIN is user:password@HOST if it needs a login. MAIL_FROM is the sender's address, and SITE_URL is where a mail's links lead.

## Changing it
The server is in src/ and starts at state.stet, the page is in site/src/ and starts at app.stet, and share/ has the counting that both use. AGENTS.md says what to keep in mind.

The page uses Stet's look, data table, dialogs, tabs, menus, combobox, tooltips, toasts and icons. Stet has no chart, so that's our own. It scrolls instead of using extra/zoomable, which would shrink its labels to fit. Confirmations show a date instead of widgets/relative_time, since the deadline is a date too.
