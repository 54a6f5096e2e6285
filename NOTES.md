# Notes

## Open questions
Each says what the app does until the owner decides otherwise.

- **May an older invitation to an address that isn't ASCII be sent again?** No, since inviting refuses any such address. Its link still works, and it can be withdrawn.
- **If Rex gives the admin's role to someone whom another admin invited, should removing Rex undo that?** It doesn't. The invitation isn't his, and no role that he gave is taken back.
- **Do the diaeresis and the breathings count as a Greek letter's accent?** Yes, so names that differ only in those are one. "Μάιος" is "ΜΑΪΟΣ" in capitals.

## Rules that always hold

| Who | May see | May do |
|-|-|-|
| A visitor | The permits, each week's bar, which weeks are disputed, the front and each track's typical wait | Join and sign in |
| An applicant | That, every case's dates and track without a name, and all of their own cases | Add, confirm, decide, correct, move and delete their own cases, and record their fast-track, asked and sent days |
| A moderator | The same | Also list, edit, close and remove permits, and mark weeks as disputed and lift the marks |
| An admin | The same, and the list of accounts, but not when each joined or whose a case is | Also invite and name people, withdraw invitations, disable and enable accounts, and give out roles |

1. Only I can add, change, move or delete a case of mine. A moderator or an admin can't.
2. Nobody else is shown that a case is mine, my note on it, or that it's overdue.
3. Only a moderator or an admin changes the list of permits, marks a week as disputed or lifts a mark. Marking and lifting change no case, and nobody is shown who did them.
4. A waiting case that hasn't been confirmed for thirty days is silent. It's drawn, but not counted.
5. A week is reached only when it isn't disputed, has at least three counted cases, and has over half of them decided.
6. The front is the latest week that's reached, and I'm told how many weeks from it I stand.
7. I have at most one case for a permit in a filing week, so a week isn't reached without cases from three accounts.
8. None of a case's days is in the future, before its filing or after its decision. A sent day needs an asked day, and isn't before it.
9. A confirmation has the time at which it was made.
10. A permit that has cases is never removed, and a closed permit takes no new ones, whether they're added or moved.
11. No public figure depends on whose the cases are. So a disabled account's cases still count, and the typical wait needs three decisions, not three people.
12. No joining or invitation gives a mailbox a second account. Two addresses are one mailbox if they're the same without capitals, and without the part from the first "+" up to the "@". Dots matter.
13. A moderator is told no more about other people's accounts than an applicant is.
14. A fast-tracked case never moves the ordinary line. The front, the ordinary typical wait and who seems skipped are what they'd be if it didn't exist.
15. Nobody who was fast-tracked or asked for papers seems skipped.
16. A move changes which permit one case is under, and nothing else about any case.
17. A new account's address is plain ASCII, as it was typed. An invitation or a code to join goes only to that address.
18. No invitation can be accepted once its last sender has stopped being an active admin, unless it was last sent before senders were recorded.

## Other rules that a user would notice
- An address with a "+" may join, and signs in and gets mail as it was typed.
- The forms drop the spaces around an address. Those for signing in and for a forgotten password let the browser respell a domain, so whoever joined by typing ann@müller.de still gets in by typing that.
- Someone who joins from a mailbox that has an account or an invitation is told so only after the right code. A disabled account keeps its mailbox, and so does an expired invitation until it's withdrawn.
- Accounts that already share a mailbox go on working, and ADMIN_EMAIL may share one. An invitation that already shares one can still be accepted, or sent again.
- Inviting Eve@ while eve@ is invited sends that invitation again, and makes no second account.
- Disabling or demoting an admin withdraws their unaccepted invitations at once, whatever the role, and frees those addresses. Restoring the admin doesn't bring them back.
- Only inviting makes an admin an invitation's last sender. Changing the invitee's role doesn't, and nor does a new link from "Forgot your password?".
- A week runs from Monday to Sunday.
- Someone who filed before the front's week is *ahead* of it, and someone who filed after it is *behind*.
- A case with a fast-track day is on the *fast track*. Otherwise one with an asked day is on the *papers track*, and the rest are *ordinary*.
- A fast-tracked case is a fourth kind in its week's bar, whether it's decided, waiting or silent, and isn't counted. One on the papers track is drawn and counted by its status.
- A queue's totals add up its bars, so they give the fast-tracked as a fourth number, and not among the waiting or the decided.
- A case seems skipped if it's ordinary, is waiting, isn't silent, and was filed in a week before the front. There's no week of grace.
- A week that was decided out of turn can be the front, even if the weeks before it aren't reached.
- Every change shows at once, on every screen.
- A disputed week's cases are still drawn, listed and given a standing, and applicants add and update them as in any other week.
- Only a week that has a case can be marked as disputed. The case may be silent or fast-tracked, and the permit may be closed.
- A mark stays listed until it's lifted, even if its cases are deleted or moved, and it's removed with its permit. It doesn't travel with a case. Marking a week that's marked, or lifting a mark that isn't there, succeeds and changes nothing.
- Thirty days is 720 hours. A case is silent from that moment, and counts again once it's confirmed or decided. A decided case never goes silent.
- Adding a case confirms it, and so does taking back its decision. Other corrections don't, and nor does a move, so its reminder is neither put off nor sent again.
- Recording a fast-track, asked or sent day from a card confirms the case, and is refused once it's decided. A request for papers there replaces the last one, and clears the sent day.
- A card's action may replace a recorded day with any that keeps the order, so a new request may be dated before the old one. The card offers fast-tracking and sending only while that day is missing, but a screen that was drawn earlier isn't refused.
- The server doesn't know an applicant's time zone, so it takes a day that has begun anywhere on Earth. The page stops at the device's today.
- A filing date is less than ten years back when it's entered, which catches a mistyped year.
- An account has at most 20 cases.
- A waiting, silent or decided case can be moved to any open permit, at any office. A move isn't a new filing, so the limits of 20 cases and ten years don't stop it.
- The move's search offers each permit whose entry has every word that I typed, whole or in part, in any order, and whatever its capitals or accents. A blank search offers them all. The offices that a moderator is offered are found in the same way.
- A case may leave a closed permit, but can't go back until a moderator reopens it. A move into a week where I have a case is refused, and both cases stay.
- Moving a case to the permit that it's already under succeeds and changes nothing, even if that permit is closed.
- Deleting a case is refused if it has been moved since the screen was drawn. A correction from such a screen is saved, and leaves the case where it now is.
- The app records that a decision came, and never what it was.
- An office can't have two permits of the same name, whatever their capitals, extra spaces or invisible characters. Offices whose names differ only in those are one office.
- A new or changed name of a permit or an office can't have a control character. An older one keeps it, but is compared without it, or with a space for a tab or a line break. A new permit at such an office is listed under the clean spelling.
- The cases of a closed permit can still be updated.
- "Next in line" lists the ten earliest filed of the ordinary waiting cases that don't seem skipped. "Latest decisions" lists ten too.
- The nameless lists give the day of a confirmation in UTC, and my own card gives it by my device.
- The list of accounts is in order of email address.
- More than three empty weeks in a row are folded into one gap in the chart.
- My own cases are listed with the undecided first, and then by filing date. On a queue's page, the decided ones come last, below the chart and its lists.
- A case's *clock* starts on the latest of its filing, fast-track and sent days. It has none if papers were asked for and not sent, even if it's fast-tracked or decided. The days waited, on a card or in a list, are counted from the filing.
- Each track has its own typical wait, and the headline figure is the ordinary one. It's the median of the days from the clock's start to the decision, or the shorter of the middle two. It takes the decisions that have a clock, are at most 60 days old in UTC and weren't filed in a disputed week, and needs three.
- A likely day is the clock's start plus the typical wait of the case's own track. It's hidden once that day has passed, and for an ordinary case, once the front has passed it.
- A waiting case that isn't ordinary or silent is *overdue* once its clock has run, by the UTC date, for more than twice its track's typical wait. Its card then gives the permit's advice. Without a clock or that wait, it isn't overdue.
- The card of an undecided case that isn't ordinary leads with the first of these that applies, even if it's silent: the office is waiting for papers, it's overdue, it's fast-tracked, the papers are sent.
- Unless they've turned it off for that case, a waiting applicant gets one email 23 days after each confirmation. It names no permit or date, and a disabled account gets none. If the mail relay is down, it's tried for a week, and if the relay's answer is lost, it may come twice.
