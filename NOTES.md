# Notes

## Rules that always hold

| Who | May see | May do |
|-|-|-|
| A visitor | The permits, each week's bar, which weeks are disputed, the front and each track's typical wait | Join and sign in |
| An applicant | That, every case's dates and track without a name, and all of their own cases | Add, confirm, decide, correct, move and delete their own cases, and record their fast-track, asked and sent days |
| A moderator | The same | Also list, edit, close and remove permits, and mark weeks as disputed and lift the marks |
| An admin | The same, and the list of accounts, but not when each joined or whose a case is | Also invite and name people, withdraw invitations, disable and enable accounts, and give out roles |

1. Only I can add, change, move or delete a case of mine. A moderator or an admin can't.
2. Nobody else is shown that a case is mine, my note on it, or that it's overdue.
3. Only a moderator or an admin changes the list of permits, marks a week as disputed or lifts a mark. Marking and lifting change no case, and nobody is shown who did them.
4. A waiting case that hasn't been confirmed for thirty days is silent. It's drawn, but not counted.
5. A week is reached only when it isn't disputed, has at least three counted cases, and has over half of them decided.
6. The front is the latest week that's reached, and I'm told how many weeks from it I stand.
7. I have at most one case for a permit in a filing week, so a week isn't reached without cases from three accounts.
8. None of a case's days is in the future, before its filing or after its decision. A sent day needs an asked day, and isn't before it.
9. A confirmation has the time at which it was made.
10. A permit that has cases is never removed, and a closed permit takes no new ones, whether they're added or moved.
11. No public figure depends on whose the cases are. So a disabled account's cases still count, and the typical wait needs three decisions, not three people.
12. No joining or invitation gives a mailbox a second account. Two addresses are one mailbox if they're the same without capitals, and without the part from the first "+" up to the "@". Dots matter.
13. A moderator is told no more about other people's accounts than an applicant is.
14. A fast-tracked case never moves the ordinary line. The front, the ordinary typical wait and who seems skipped are what they'd be if it didn't exist.
15. Nobody who was fast-tracked or asked for papers seems skipped.
16. A move changes which permit one case is under, and nothing else about any case.
17. A new account's address is plain ASCII, as it was typed. An invitation or a code to join goes only to that address.
18. No invitation can be accepted once its last sender has stopped being an active admin, unless it was last sent before senders were recorded.

## Other rules that a user would notice

### Addresses
- Someone who joins from a mailbox that's taken is told so only after the right code. A disabled account keeps its mailbox, and so does an expired invitation until it's withdrawn.
- ADMIN_EMAIL may share a mailbox with another account. So may older accounts and invitations, which work like any other.
- An account signs in and gets mail with any "+" part that it was typed with. The forms drop the spaces around an address.
- The forms for signing in and for a forgotten password let the browser respell a domain, so an older account that joined by typing ann@müller.de gets in by typing that.
- The list of accounts is in order of address, whatever its capitals.

### Invitations
- An invitation's link lasts a week. Inviting Eve@ while eve@ is invited sends that invitation again, with the new role, and ends its old link. An older invitation to an address that isn't ASCII can be accepted or withdrawn, but not sent again.
- Only inviting makes an admin an invitation's last sender. Changing the invitee's role doesn't, and nor does a new link from "Forgot your password?".
- Disabling or demoting an admin withdraws the unaccepted invitations that they last sent, at once and whatever the role, and frees those addresses. It takes back no role that they gave, and restoring the admin brings back no invitation.

### Permits' names
- An office can't have two permits whose names read alike, and offices whose names read alike are one. Names read alike if they differ only in capitals, extra spaces or invisible characters. İ, I, ı and i are one letter, and a Greek letter is the same with or without its accent, diaeresis or breathing.
- An older name keeps a control character until it's changed, and is compared without it, or with a space for a tab or a line break. A new permit at such an office is listed under the clean spelling.
- A search for a permit or an office offers each entry that has every word that I typed, whole or in part, in any order, and whatever its capitals or accents. A blank search offers them all.

### Adding and updating a case
- An account has at most 20 cases. A filing date is less than ten years back when it's entered, which catches a mistyped year.
- The server doesn't know an applicant's time zone, so it takes a day that has begun anywhere on Earth. The page stops at the device's today.
- The app records that a decision came, and never what it was. Once a case is decided, only a correction changes its days, and it can't be confirmed.
- A day that's recorded from a card may replace an earlier entry with any that keeps rule 8. A request for papers there replaces the last one, and clears the sent day. The card offers fast-tracking and sending only while that day is missing.
- A correction or a deletion is refused if the case's days, note or choice about reminders have changed since the screen was drawn. If the case has been moved since, a deletion is refused, but a correction is saved and leaves it where it now is.

### Moving a case
- A waiting, silent or decided case can be moved to any open permit, at any office, unless that would break rule 7. The limits of 20 cases and ten years don't stop it.
- A case under a closed permit can be updated or moved away. Moving a case to the permit that it's under succeeds and changes nothing, even if that's closed.

### Confirmations and reminders
- Thirty days is 720 hours. A case is silent from that moment, and counts again once it's confirmed or decided.
- Adding a case confirms it. So does taking back its decision, or recording a fast-track, asked or sent day from its card. No other correction does, and nor does a move.
- Unless they've turned it off for that case, a waiting applicant gets one email 23 days after each confirmation. It names no permit or date, and a disabled account gets none. If the mail relay is down, it's tried for a week, and if the relay's answer is lost, it may come twice.

### Weeks and standings
- A week runs from Monday to Sunday. Someone who filed before the front's week is *ahead* of it, and someone who filed after it is *behind*.
- A case seems skipped if it's ordinary, is waiting, isn't silent, and is ahead of the front.
- A fast-tracked case is a fourth kind in its week's bar and in the queue's totals, whether it's decided, waiting or silent. One on the papers track is drawn and counted by its status.

### Tracks and waits
- A case with a fast-track day is on the *fast track*. Otherwise one with an asked day is on the *papers track*, and the rest are *ordinary*.
- A case's *clock* starts on the latest of its filing, fast-track and sent days. It has none if papers were asked for and not sent, even if it's fast-tracked or decided.
- A track's typical wait is the median of the days from the clock's start to the decision, or the shorter of the middle two. It takes the decisions that have a clock, are at most 60 days old in UTC and weren't filed in a disputed week, and needs three. The headline figure is the ordinary one.
- A likely day is the clock's start plus the typical wait of the case's own track. It's hidden once that day has passed, and for an ordinary case, once the front has passed it.
- A waiting case that isn't ordinary or silent is *overdue* once its clock has run, by the UTC date, for more than twice its track's typical wait. Without a clock or that wait, it isn't overdue.

### Disputed weeks
- Only a week that has a case can be marked. The case may be silent or fast-tracked, and the permit may be closed. Marking a week that's marked, or lifting a mark that isn't there, succeeds and changes nothing.
- A mark stays with its permit's week until it's lifted or the permit is removed, even if the week's cases are deleted or moved.

### Screens
- Every change shows at once, on every screen. If my session ends, the screen is hidden until I sign in again, and keeps what I'd typed.
- The name of a permit or an office has up to 80 characters, a permit's advice up to 600, and a case's note up to 200.
- The card of an undecided case that isn't ordinary leads with the first of these that applies, even if it's silent: the office is waiting for papers, it's overdue, it's fast-tracked, the papers are sent. A card gives the permit's advice if its case seems skipped or is overdue.
- My own cases are listed with the undecided first, and then by filing date. On a queue's page, the decided ones come last, below the chart and its lists.
- "Next in line" lists the ten earliest filed of the ordinary waiting cases that don't seem skipped. "Latest decisions" lists ten too.
- The days waited are counted from the filing. The nameless lists give the day of a confirmation in UTC, and my own card gives it by my device.
- More than three empty weeks in a row are folded into one gap in the chart.
