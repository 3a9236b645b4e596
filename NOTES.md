# Notes

## Open questions
The brief leaves these open. Each says what the app does until the owner decides otherwise.

- **Is it a miss when your favorite wasn't picked at all?** No. Your first choice is the crop that you rank highest among those picked that week. Otherwise, ranking pumpkins first in June would earn a miss every week.
- **Who starts earlier when misses are equal?** Whoever started later the last time they came. Those who have never come follow, and any tie that's left goes to whoever joined first.
- **What if a member doesn't answer?** They count as away: no basket, and no miss.
- **Can one crop come in both bunches and baskets?** Each crop has one unit. A garden that wants both lists the crop twice, under two names.
- **When does a season end?** When a steward marks a week as the start of a new one.
- **Can a confirmed division be corrected?** No. The steward sees all of it before confirming.
- **Should a steward be able to work out a ranking?** They can. If they count one of every crop and mark just one member as coming, the preview's turns are that member's whole list, and canceling the week leaves nothing for the member to see. Hiding the baskets until they're confirmed would stop that, but the steward would confirm unseen.
- **Does moving the pickup day clear the answers?** No. So someone who said yes to the old day can get a basket, and a miss, on a day when they're away. Clearing them would instead leave out anyone who didn't answer again. To ask afresh, a steward cancels the week and opens another.
- **May a steward overrule a member's own answer?** Yes. The member is shown that only while the week is open, and afterward just reads that they weren't there. The alternative is to let a steward answer only for those who haven't.
- **May two people have the same name?** Yes, and the roll call and the baskets then can't tell them apart. The alternative is to refuse a name that's taken, which would tell a stranger who is in the garden.
- **Should misses survive a withdrawn invitation?** They don't. Someone who has been coming without accepting, and is invited afresh or at another address, starts with none.
- **Does waiting at the gate count as having joined, in a tie?** Yes. The alternative is to go by when someone was let in.

## Rules that always hold

### Who may see and do what
- A **visitor** can only sign in, ask for a new password, or ask to join.
- A **newcomer** has joined, and sees nothing of the garden until a steward lets them in.
- A **member** says whether they're coming, and ranks crops. They see the harvest, who is coming, everyone's confirmed baskets and the season record.
- A **steward** is a member who also keeps the list of crops, opens each week, enters its harvest, confirms its division and lets people in. A steward can answer for a member, who is shown that they did.
- An **admin** is a steward who also gives out roles.
- Only I can read or change my ranking. Others see only what comes of it: what I was handed, and whether I missed my first choice. Stewards see that in the preview too, and can work out a ranking from it.

### Dividing
- No crop is handed out beyond what was picked.
- Every crop that was picked is divided.
- Every member who is coming has one place in the order, and nobody else has any.
- On my turn I get one unit of the highest crop on my list that's left. I'm never handed one that I didn't rank.
- The direction reverses every round, and I'm never skipped while something that I want is left.
- Nothing is left over that someone who came had ranked.
- Members with more missed first choices this season start earlier.
- I miss when I came and got none of my first choice. A week away never counts as a miss.
- The division that's saved is the one that the steward was looking at.
- A confirmed division never changes. Later changes to rankings affect only future weeks.

## Other rules that a user would notice
- One week is open at a time. Confirming or canceling it makes way for the next.
- My ranking carries over from week to week. My answer doesn't.
- A pickup day can't be set in the past, more than four weeks ahead, or on a day that has been divided already. The server doesn't know the garden's time zone, so it accepts yesterday's date in UTC.
- A week whose pickup day has passed stays open until a steward confirms or cancels it.
- Weeks count in the order that they were confirmed. A canceled week counts for nothing.
- A new season starts everyone at no misses. It can be taken back until its first week is confirmed, and earlier seasons can still be read.
- A harvest has at most 999 units of each crop. Dividing needs something picked, and someone coming.
- No two crops have names that differ only in case or spaces. A crop that's in the open week's harvest can't be removed, or have its unit changed.
- A renamed crop keeps its place in every ranking. A removed crop drops out of every ranking. Confirmed weeks keep each crop as it was then.
- Someone whose account is disabled drops out of the open week and the starting order. Their past baskets stay, and their misses and their answer to the open week count again if they come back.
- Someone who is invited joins at once, so a steward can answer for them before they accept. Inviting them again sends a new link, and keeps their place and their record.
- The season record counts weeks away from when someone was invited or first let in. Weeks while they were disabled after that count as away too.
- If two stewards decide differently about a newcomer, the first decision stands, and the second steward is told. Someone who is turned away is disabled, and enabling them puts them back at the gate.
- The first screen leads with each confirmed basket whose pickup day isn't over, soonest first. If there are none, it ends with the last pickup's.
