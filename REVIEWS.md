# Reviews

## January 8, 2027, of 4700fc2
Two bugs, neither of them in moving a case.

### Bugs
**1. One mailbox gets several accounts if its domain isn't ASCII, and can then move the front alone.**
- Input: someone is waiting with a case filed on November 2, 2026. Join by calling `account/join` as `ann@почта.рф`, `ann@xn--80a1acny.xn--p1ai`, `ann@почта.xn--p1ai` and `ann@xn--80a1acny.рф`, each with its mailed code. Give each a case filed on December 28 and decided on January 4.
- Right answer: all but the first join are refused. README.md promised that a mailbox gets one account, and that it takes three real mailboxes to move the front. Rule 12's definition doesn't mention these spellings, but the server itself takes them for one address: it sent all four codes to `RCPT TO:<ann@xn--80a1acny.xn--p1ai>`.
- What it did: it made four accounts. The front became the week of December 28, the typical wait became 7 days, and the waiting applicant was told that they're 8 weeks ahead and seem skipped. `ann@müller.de` and `ann@xn--mller-kva.de` get two accounts in the same way.
- `eve@example.com`, `eve@ｅxample.com` and `eve@eｘample.com`, with full-width letters, got three accounts too. Those went to the relay as typed, so whether they reach one mailbox depends on the relay, which I couldn't try.

**2. A Turkish name in capitals makes a second permit, or a second office.** This is minor, since only a moderator can do it.
- Input: under Permits, list "İkamet izni" at "Göç İdaresi". Then list "İKAMET İZNİ" at that office, and "İkamet izni" at "GÖÇ İDARESİ".
- Right answer: the last two are refused. NOTES.md says that an office can't have two permits of the same name "whatever their capitals", and that offices which differ only in those are one.
- What it did: it listed all three, and the first screen shows two offices with three queues for the one permit. "Çalışma" and "ÇALIŞMA" are both accepted too, and so are the Greek "άδεια" and "ΑΔΕΙΑ". "Straße" and "STRASSE" are rightly taken for one.

### For the owner to decide
These follow README.md and NOTES.md, or aren't ruled out by them. I tried each, and each could hurt a user.
- **Should the dialog warn that a move out of a closed permit can't be undone?** It says only what the case keeps. The move back is refused, and so is a new case there, until a moderator reopens the permit.
- **Should dots still matter at Gmail, which ignores them?** `eve@gmail.com`, `e.ve@gmail.com` and `ev.e@gmail.com` all joined and set a front. So anyone with one Gmail address can do what bug 1 does.
- **Is a dispute still remedy enough, now that cases move?** After those three cases' week was disputed, three moves made it the front of another permit, where 9 people then seemed skipped. Nothing tells a moderator.
- **Should one account be able to make others overdue?** It added three cases, each fast-tracked and decided on one day. Someone who had been fast-tracked for three days was then told "It's overdue", and given the advice for chasing the office.
- **Should the move's search match word by word?** "study " with a space after it, as a phone's keyboard adds, and "study university" both find nothing, though "Study, University" is open.

### What I tried, and found right
- The built server against a model of my own, over 1,500 random adds, moves, deletions, marks and lifts by eight people. The piles, front, skipped count and three waits agreed at each step. So did the bars in Chromium at every hundredth, in the earliest or latest time zones.
- Dates at each limit, the first and last weeks, and blank, invisible and very long text. Moves and confirmations by a stranger, an admin and a visitor. A repeated request, the same request key from another account, two admins demoting each other at once, and a kill and restart.
- In Chromium: half-typed and half-cleared dates, double clicks on marking and lifting, a move among 300 permits by keyboard, a phone's width, four other languages, and Back after signing out.
- In scenes: a case that's moved, decided or goes silent while one of its dialogs is open, a move while offline, and reminders that are held up by the relay across a move, a confirmation and a restart.
- 550 accounts with 11,000 cases over ten years. The slowest query that I timed took 61 ms.
