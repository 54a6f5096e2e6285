# Whose Application Is Next

Applicants pool their filing and decision dates, to see which week's pile a slow office has reached and who seems to have been skipped.

A moderator lists the permits. An applicant adds the day they filed, confirms now and then that they're still waiting, and records the day they hear back. Each filing week is drawn as a bar of decided, waiting and silent cases. The latest week that's mostly decided is the *front*, and each applicant is told how many weeks ahead of it or behind it they stand. They also get the typical wait, and an email before their case goes silent. A case that's under the wrong permit can be moved from its card's menu. If a week's reports look false, a moderator chooses its bar and marks it as *disputed*, which keeps it out of the front and the typical wait.

An applicant can also say that their case was fast-tracked, or that the office asked for papers and when they sent them. That puts it on a *track* with a typical wait of its own. Such a case never seems skipped, but its card says if it's overdue. A fast-tracked case is drawn as a fourth kind, and doesn't count toward the front. NOTES.md has the rules.

## Starting it

    ADMIN_EMAIL=you@example.com ADMIN_PASSWORD=… stet run --watch

Open the address that it prints, sign in, and list a permit under Permits. Anyone can then join, with a code that `stet run` prints in place of mailing it. Only an admin sees People, where they make moderators, and can demote or disable any other admin, which withdraws the unaccepted invitations that they were the last to send. A new account's address has to be plain ASCII, so give a domain with other letters in its "xn--" spelling. The app needs Node 22.15 or later, and the tests also need Chromium and Python 3.

    stet prove --thorough && stet test --thorough --scripts

## What's proved
The proofs cover calls that return. They take Stet's word for what the store does, who is calling and what time it is, and they stop at the server's reply.

Of every change that the server saves (src/state.stet):
- Only its applicant adds, changes, moves or deletes a case, and only a moderator or an admin changes the permits.
- Only an admin sets someone else's name.
- No permit or office is given a new or changed name that has a control character.
- Only a moderator or an admin marks a week as disputed or lifts a mark, and that changes no case. No mark outlasts its permit.
- No day is in the future. A day may be entered once it has begun somewhere on Earth. A confirmation has the time at which it was made.
- None of a case's days is before its filing or after its decision. Papers are sent only on or after the day that they were asked for.
- A case is only added or moved to an open permit, and one that's moved changes in no other way.
- A permit that has cases isn't removed, and no account goes over the limit on cases.

Of the accounts (src/people.stet and main.stet):
- Only an admin gets the list of people, or the permission that it takes to invite someone, withdraw an invitation, give a role, or disable or enable someone else.
- Joining and inviting only ask for mail to an address that's plain ASCII. That it's the address that was typed is only tested.

Of adding, confirming, deciding, correcting, moving and deleting a case, and of recording a fast-track, asked or sent day from its card (src/cases.stet):
- Each is accepted exactly when the rules in NOTES.md allow it, such as the limits of 20 cases and ten years. A case that's decided can't be confirmed, be decided again, or get a day from its card.
- A correction or a deletion is refused if the case's days, note or choice about reminders have changed since you saw them. A deletion is also refused if the case is now under another permit.
- Each saves what was asked for, and changes no other case. Apart from a move, what it does to the reminders is only tested.
- A correction confirms a case only if it takes back its decision. Recording a fast-track, asked or sent day from the card always confirms it, and a request for papers there clears the sent day.
- Only a move changes a case's permit. It leaves the reminders, the marks and the permits as they were, and replies with the permit that the case is then under. One that's refused, or is to the case's own permit, changes nothing.

Of marking a week and lifting the mark (src/disputes.stet):
- A moderator's mark is accepted exactly when the permit is listed, and the week has a case or is marked already. Lifting is always accepted.
- Each marks or unmarks that week of that permit, and no other.

Of the counting (share/):
- A case is silent exactly when it's undecided and has gone thirty days unconfirmed.
- A case is on the fast track if it was fast-tracked, and otherwise on the papers track if it was asked for papers. The rest are ordinary.
- A case's wait starts on the latest of its filing, fast-track and sent days, and has no start while the office is waiting for papers.
- Each case is in the pile of its Monday-to-Sunday week, once: as fast-tracked if it is, and otherwise by its status.
- A week is reached exactly when it isn't disputed, has at least three cases that aren't silent or fast-tracked, and has over half of those decided. The front is the latest such week.
- No case in a disputed week moves the front, and disputing a week never moves the front forward.
- A standing is the number of weeks between a case's week and the front. A case seems skipped exactly when it was neither fast-tracked nor asked for papers, is waiting, isn't silent, and was filed in a week before the front. A bar's count of skipped cases is the number of those in its week.

Of what the queries say (src/queues.stet, my_cases.stet and case_lists.stet):
- A queue's bars, front, count of skipped cases and typical waits come from all of its permit's saved cases and disputed weeks, and from no others. It lists just those disputed weeks. Each track's typical wait is the median that NOTES.md describes, and no case in a disputed week changes it.
- The front, the ordinary typical wait and who seems skipped are what they'd be without the fast-tracked cases.
- The first screen's reply has a queue for every permit, and each queue has its permit's name, office and advice as they're saved.
- An applicant gets each of their own cases once, with its standing in its own permit's queue. Its likely day is the start of its wait plus its own track's typical wait, and it's overdue exactly when NOTES.md says so.
- Each list under the chart has just the cases that it's for. "Next in line" and "Latest decisions" stop at the first ten. A list's order depends only on what it shows.

Of namelessness (src/privacy.stet):
- The queues, the nameless lists, your own cases, your count of cases to confirm and the public list of permits give you the same reply or refusal, whoever the other cases belong to. They don't depend on those cases' notes, ids or reminders either, or on the order in which they were added.

## What's checked on every write
- That an account has one case for a permit in a week. Adding, correcting and moving are proved to refuse a second, and the store would refuse it of any other code.
- That an admin's change leaves no invitation whose recorded sender isn't an active admin. Recording the sender, and ending the link, are only tested.
- That a new account's address is plain ASCII. Also that it differs from every other by more than its capitals or a "+" part, unless it's ADMIN_EMAIL. That doesn't catch every spelling of one mailbox (see Its limits). These checks find a new account by the name that's saved with it.

## What's only tested
- That the screens show what the queries say, and send what was typed. That includes when a likely day is hidden, which state a card leads with, and when it gives the advice. It also includes which permits a move offers and its search finds, and the reason given for a refusal.
- That the nameless lists don't say that a case is overdue.
- That the first screen has each permit just once, under its own office, and that the counts of cases to confirm and of each permit's cases are right.
- That the other routes keep cases nameless: the mutations, the accounts, the moderators' screens, and any that's added later. Also that no reply has the time of day of someone else's case, or tells when someone else joined. src/privacy.tests and src/access.tests play scenes in two worlds, and compare every route. The tables of cases and reminders are private to their module. Cases aren't `Private` rows, since those show their owner, which is the secret here.
- That a moderator's changes to the permits are accepted, and saved as they were asked for, and that names which read alike are taken for the same.
- That a mark stays when its permit is edited or another is removed, and that nobody is told who made it.
- That no route tells a moderator, an applicant or a visitor about someone else's account, unless they have its password or its mail.
- That data from before there were disputes still opens, even if its accounts share a mailbox (test/old_data.py). Data from before there were tracks does too, and keeps its figures and reminders (src/old_data.tests). So does data with addresses or names that would now be refused (src/old_names.tests).
- When a reminder is sent, and to whom. Its timing is compared with a plain model.
- That an invitation or a code to join goes to the address that was typed, in Chromium, and that a server stops if it would have to add an admin whose address isn't ASCII.
- The rest of the accounts. Which addresses are taken for one mailbox is compared with a plain model, and so is which invitations are left when an admin is disabled or demoted.

## Its limits
Three accounts can lie, and move the front. A mailbox is meant to get just one, but it gets more by adding dots where its provider ignores them, as Gmail does. An older account keeps an address that isn't ASCII, so its mailbox may still get a second, in the "xn--" spelling. The typical wait needs three decisions, not three people, so one account can set it for a quiet permit, or outvote up to nineteen others. The remedy for both is to dispute those weeks. That sets aside their honest cases too, and doesn't stop a liar from picking another week, or from moving the cases to another permit. The fast and papers tracks have fewer decisions, so their waits are easier to sway, and with them who is told that they're overdue.

One account can hold the front back, by adding a waiting case to each week that's only just reached. A dispute doesn't undo that, since it never moves the front forward.

In the names of permits and offices, İ, I, ı and i are one letter, and a Greek letter is the same with or without its accent. Other accents still matter, so "Résidence" and "Residence" can be two queues at one office. A permit that was already listed twice keeps both queues. A moderator can close one, and its applicants can move their cases.

Applicants have to trust the admins. An admin can tell whose a case is, by disabling someone and seeing which case goes silent, or by watching an account and a case arrive together. Removing an admin leaves the invitations that have been accepted, and those sent before the app recorded who sent them, so look through People afterward.

Nameless isn't anonymous. Whoever runs the server can tell from its files and log whose a case is. Someone who knows your filing date, or the day that you were fast-tracked or asked for papers, may recognize it, and follow it by those days if it's moved. They can also work out from its days whether it's overdue. Anyone who keeps watching a queue can see when a case changes or goes silent, and so work out its time of day.

## Finding your way
- share/ does the counting. src/ is the server, which starts at state.stet, and site/src/ is the page, which starts at app.stet.
- Claims stand beside the code that they're about. Their lemmas are in src/proofs/ and share/proofs/, and proofs/found/ has the proofs that took a long search.
- src/town.tests is a small queue, worked out by hand, that the page tests read back. src/tracks_model.tests changes and moves its cases at random, and compares the server with a plain model.
- The page uses Stet's look, data table, dialogs, tabs, menus, combobox, tooltips, toasts and icons. Stet has no chart, so that's our own. It scrolls instead of using extra/zoomable, which would shrink its labels to fit. Confirmations show a date instead of widgets/relative_time, since the deadline is a date too.
- Run `stet accept` after a saved type changes.

## Putting it online
Stet's pages are experimental, and `stet doc KNOWN.pages` lists their known bugs.

For a hosting service, run `stet release --verify --target x86_64-linux-gnu` and then `stet deploy docker`, which adds a Dockerfile and out/backup. Ship everything in out/, and give it these settings. `stet doc DEPLOY BACKUPS` has the rest.
- HOST=0.0.0.0 serves other machines, and PORT is 8080 by default. HOSTS lists the names that people call it by, separated by commas, such as queue.example.com or a router's nas.lan or nas.fritz.box. The server refuses any other, apart from an address or a local name such as localhost.
- STET_BEHIND_PROXY=https says that a proxy in front of it handles TLS. With no proxy, as on a local network, set it to `none`. Passwords and cookies then travel unencrypted.
- DATA is the folder that it saves in, which has to be on a disk that lasts. After the first start, set DATA_THERE=1, so that it won't start empty if that disk is missing. Back it up with `out/backup --from FOLDER --to NEW_FOLDER`, and never with cp.
- ADMIN_EMAIL and ADMIN_PASSWORD add an admin. Use an address that's yours, since its mail can reset the password. If no admin can sign in, a new address adds another. The server stops if it would have to add one whose address isn't plain ASCII.
- SMTP is the mail relay's HOST:PORT, and SMTP_LOGIN is user:password@HOST if it needs a login. MAIL_FROM is the sender's address, and SITE_URL is where a mail's links lead.
