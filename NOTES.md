# Notes

## Open questions
The brief is silent on these. Each says what the app does until the owner decides otherwise.

- **Who "seems to have been skipped"?** Anyone who is still waiting, isn't silent, and filed in a week before the front, which is the latest week that's reached. There's no week of grace.
- **Which way is "ahead"?** As in a line at a counter. Someone who filed after the front's week is *behind* it, and someone who filed before it is *ahead*.
- **What can be done about false reports?** Only an applicant can change a case, so a moderator can't remove one. Three accounts that agree on a lie can move the front to this week, and everyone who filed earlier and is still waiting is then told that they seem skipped. One person can have all three, as eve+1@, eve+2@ and eve+3@. Disabling them leaves their cases, and decided ones never go silent. The alternative is to stop counting a disabled account's cases, but a moderator could then disable anyone to see which cases are theirs.
- **Should the typical wait need three people?** It needs three decisions, so one account can set it for a quiet permit, or outvote up to nineteen others. The alternative is to count one decision for each account.
- **How nameless does a case have to be?** The queues change at once. So a moderator who keeps watching can see an account and a case arrive together, or disable someone and see which case goes silent. The alternative for the first is to show other people's changes in batches, such as once a day.
- **Can a week that was decided out of turn be the front?** Yes. The latest week that's reached is marked even if the weeks before it aren't, as the brief says.

## Rules that always hold

| Who | May see | May do |
|-|-|-|
| A visitor | The permits, each week's bar, the front and the typical wait | Join and sign in |
| An applicant | That, every case's dates without a name, and all of their own cases | Add, confirm, decide, correct and delete their own cases |
| A moderator | The same, and the list of accounts, but not when each joined or whose a case is | Also list, edit, close and remove permits, and invite and disable applicants |
| An admin | The same as a moderator | Also give out roles |

1. Only I can add, change or delete a case of mine. A moderator or an admin can't.
2. Nobody else is shown that a case is mine, or my note on it.
3. Only a moderator or an admin changes the list of permits.
4. A waiting case that hasn't been confirmed for thirty days is silent. It's drawn, but not counted.
5. A week is reached only when it has at least three counted cases, and over half of them are decided.
6. The front is the latest week that's reached, and I'm told how many weeks from it I stand.
7. I have at most one case for a permit in a filing week, so a week isn't reached without cases from three accounts.
8. Nobody files or hears back in the future, or hears back before they filed.
9. A confirmation has the time at which it was made.
10. A case stays with its permit, a permit that has cases is never removed, and a closed permit takes no new ones.

## Other rules that a user would notice
- A week runs from Monday to Sunday.
- Thirty days is 720 hours. A case is silent from that moment, and counts again once it's confirmed or decided. A decided case never goes silent.
- Adding a case confirms it, and so does taking back its decision. Other corrections don't.
- The server doesn't know an applicant's time zone, so it takes a day that has begun anywhere on Earth. The page stops at the device's today.
- A filing date is less than ten years back when it's entered, which catches a mistyped year.
- An account has at most 20 cases.
- The app records that a decision came, and never what it was.
- An office can't have two permits of the same name, whatever their capitals, extra spaces or invisible characters. Offices whose names differ only in those are one office.
- The cases of a closed permit can still be updated.
- "Next in line" lists the ten earliest filed of the waiting cases that don't seem skipped. "Latest decisions" lists ten too.
- The nameless lists give the day of a confirmation in UTC, and my own card gives it by my device.
- The list of accounts is in order of email address.
- More than three empty weeks in a row are folded into one gap in the chart.
- My own cases are listed with the undecided first, and then by filing date.
- The typical wait is the median of the decisions that are at most 60 days old in UTC, or the shorter of the middle two, and needs three. It gives an applicant a likely day, unless that day or the front has passed them.
- Unless they've turned it off for that case, a waiting applicant gets one email 23 days after each confirmation. It names no permit or date, and a disabled account gets none. If the mail relay is down, it's tried for a week, and if the relay's answer is lost, it may come twice.
