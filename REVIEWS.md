# Reviews

## January 8, 2027, of 4700fc2
Two bugs, neither of them in moving a case.

### Bugs
**1. One mailbox gets several accounts if its domain isn't ASCII, and can then move the front alone.**
- Input: someone is waiting with a case filed on November 2, 2026. Join by calling `account/join` as `ann@почта.рф`, `ann@xn--80a1acny.xn--p1ai`, `ann@почта.xn--p1ai` and `ann@xn--80a1acny.рф`, each with its mailed code. Give each a case filed on December 28 and decided on January 4.
- Right answer: all but the first join are refused. README.md promised that a mailbox gets one account, and that it takes three real mailboxes to move the front. Rule 12's definition doesn't mention these spellings, but the server itself takes them for one address: it sent all four codes to `RCPT TO:<ann@xn--80a1acny.xn--p1ai>`.
- What it did: it made four accounts. The front became the week of December 28, the typical wait became 7 days, and the waiting applicant was told that they're 8 weeks ahead and seem skipped. `ann@müller.de` and `ann@xn--mller-kva.de` get two accounts in the same way.
- `eve@example.com`, `eve@ｅxample.com` and `eve@eｘample.com`, with full-width letters, got three accounts too. Those went to the relay as typed, so whether they reach one mailbox depends on the relay, which I couldn't try.

**2. A Turkish name in capitals makes a second permit, or a second office.** This is minor, since only a moderator can do it.
- Input: under Permits, list "İkamet izni" at "Göç İdaresi". Then list "İKAMET İZNİ" at that office, and "İkamet izni" at "GÖÇ İDARESİ".
- Right answer: the last two are refused. NOTES.md says that an office can't have two permits of the same name "whatever their capitals", and that offices which differ only in those are one.
- What it did: it listed all three, and the first screen shows two offices with three queues for the one permit. "Çalışma" and "ÇALIŞMA" are both accepted too, and so are the Greek "άδεια" and "ΑΔΕΙΑ". "Straße" and "STRASSE" are rightly taken for one.

### For the owner to decide
These follow README.md and NOTES.md, or aren't ruled out by them. I tried each, and each could hurt a user.
- **Should the dialog warn that a move out of a closed permit can't be undone?** It says only what the case keeps. The move back is refused, and so is a new case there, until a moderator reopens the permit.
- **Should dots still matter at Gmail, which ignores them?** `eve@gmail.com`, `e.ve@gmail.com` and `ev.e@gmail.com` all joined and set a front. So anyone with one Gmail address can do what bug 1 does.
- **Is a dispute still remedy enough, now that cases move?** After those three cases' week was disputed, three moves made it the front of another permit, where 9 people then seemed skipped. Nothing tells a moderator.
- **Should one account be able to make others overdue?** It added three cases, each fast-tracked and decided on one day. Someone who had been fast-tracked for three days was then told "It's overdue", and given the advice for chasing the office.
- **Should the move's search match word by word?** "study " with a space after it, as a phone's keyboard adds, and "study university" both find nothing, though "Study, University" is open.

### What I tried, and found right
- The built server against a model of my own, over 1,500 random adds, moves, deletions, marks and lifts by eight people. The piles, front, skipped count and three waits agreed at each step. So did the bars in Chromium at every hundredth, in the earliest or latest time zones.
- Dates at each limit, the first and last weeks, and blank, invisible and very long text. Moves and confirmations by a stranger, an admin and a visitor. A repeated request, the same request key from another account, two admins demoting each other at once, and a kill and restart.
- In Chromium: half-typed and half-cleared dates, double clicks on marking and lifting, a move among 300 permits by keyboard, a phone's width, four other languages, and Back after signing out.
- In scenes: a case that's moved, decided or goes silent while one of its dialogs is open, a move while offline, and reminders that are held up by the relay across a move, a confirmation and a restart.
- 550 accounts with 11,000 cases over ten years. The slowest query that I timed took 61 ms.

## January 8, 2027, again, of a4c1758
This one looked where the review above didn't: at the accounts, the mail, the saved files and the forms. It found two more bugs, both with addresses that aren't ASCII, and none in the cases or the counting. The two above are still open.

### Bugs
**3. An invitation to a domain with "ß" goes to another domain, whose owner gets the role.** It's rare, but it can make a stranger an admin.
- Input: in Chromium, under People, invite `bo@straße.de` as an admin. The field shows that address when Invite is pressed.
- Right answer: the link goes to that mailbox, or the address is refused. straße.de and strasse.de are two domains, and the server knows it: called directly with an address at straße.de, `account/join` mails its code to `xn--strae-oqa.de`.
- What it did: it mailed the link to `bo@strasse.de`, with no warning, and listed that address. With that link I chose a password, and signed in as an admin.
- Joining as `ann@straße.de` likewise says "We've emailed you a code", and sends it to `ann@strasse.de`. So she can't join.

**4. If ADMIN_EMAIL isn't ASCII, the admin can't sign in from Chromium.**
- Input: start a new server with `ADMIN_EMAIL=admin@müller.de` and a password. Type both into the sign-in form.
- Right answer: the admin is signed in. README.md says to use an address that's yours, and then to sign in and list a permit. The server took the address without a warning, and a direct call to `account/sign_in` with it works.
- What it did: it said "Those details don't match an account." "Forgot your password?" sent no mail. So nobody could list a permit from the page. The page had sent `admin@xn--mller-kva.de`, which is the same pair of spellings as in bug 1.
- `josé@example.com` is also taken as ADMIN_EMAIL, and both forms refuse to send it.

### For the owner to decide
These follow README.md and NOTES.md, or aren't ruled out by them. I tried each, and each could hurt a user.
- **Should there be a remedy for a liar who holds the front back?** It takes one account, where README.md warns only of three. The weeks of November 2 and 9 each had 2 decided and 1 waiting. One account added a waiting case to each, and then there was no front, and the two who had seemed skipped no longer did. Disabling the account changes nothing until its cases go silent, and a dispute never moves the front forward.
- **Should disabling an admin end the invitations that they sent?** An admin invited a second address of theirs as an admin, and was disabled. They then accepted the invitation, and disabled the admin who had removed them. People lists the invitation, but doesn't say who sent it.
- **Should a reminder be sent late, if none could be sent on day 23?** Ann ticked "Email me a week before my case goes silent" on day 24. That was saved without a word, and no email had come by day 34. None came either for an account that was disabled for just the two hours around its reminder.

### What I tried, and found right
- Accounts: twenty spellings of an address, a code or a reset asked for under a look-alike address, a used link, a link after a change of password, a disabled invitation, inviting someone who has an account, and restarts with ADMIN_EMAIL naming a disabled admin, an applicant, an invitation and a new address.
- Mail: codes still came at once behind 36 recipients that the relay refused or deferred, and one that hung. In scenes, one reminder came after a full disk, a slow relay, and a power loss of 25 or 40 days. Reminders reach addresses that aren't ASCII.
- Saved files: five kills during writes lost none of 183 acknowledged cases. A file that's cut short, emptied, missing or has one bit changed stops the server from starting. A second server on the same folder waits, and a linked folder works.
- In Chromium: a reload with a dialog open, two edits at once of a case and of a permit, signing out in another tab, a session that ends under an open editor, ten tabs across a restart, a chart of 80 weeks that changes while it's scrolled, a move between permits whose labels are the same, and odd page addresses. A visitor's open page is sent nothing when someone joins, signs in or asks for a reset.
- Two gaps that the owner has already settled are as README.md says. One account took a typical wait from 57 days to 0, and an admin found someone's case by disabling them.

I couldn't try out/backup or the Dockerfile, since this copy of Stet lacks the tool that `stet deploy docker` needs. The only browser here is Chromium.
