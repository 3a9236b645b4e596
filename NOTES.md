# Notes

## Open questions
None.

## Rules that always hold

### Who may see and do what
- A **visitor** can only sign in, ask for a new password, or ask to join.
- A **newcomer** has joined, and sees nothing of the garden until a steward lets them in. They keep the menu, and its links show them that they're at the gate.
- A **member** says whether they're coming, and ranks crops. They see the harvest, who is coming, everyone's confirmed baskets and the season record.
- A **steward** is a member who also keeps the list of crops, opens each week, enters its harvest, confirms its division and lets people in. A steward can answer for a member, or overrule their answer, and the member is shown that they did.
- An **admin** is a steward who also gives out roles.
- A member who opens a steward's screen gets the refusal page.
- Only I can read or change my ranking, which includes my limits and ticks. Others see only what comes of it: what I was handed, in which round, and whether I missed my first choice. Stewards see that in the preview too. They could work out a ranking from it, and are trusted with that.
- Only I am shown why I have no basket in a confirmed week. What it says never changes, apart from the steward's name if they change it.

### Getting around
- Every link that I'm shown, on any screen and in any role, takes me to the screen that it names, with no error. If that's in the garden, a visitor is asked to sign in first, and a newcomer is kept at the gate.
- From any screen that has the menu, one press on "Week" takes me to the first screen, at any width. No message covers the menu.
- Each entry in the menu is an ordinary link, which the keyboard can follow and which can be opened in a new tab.
- The menu marks the entry for the part of the app that I'm in, and no other. A confirmed week is part of Season, the preview is part of Harvest, and my account has no entry.

### Counting, answering and marking
- A steward's entry never overwrites someone else's change that they haven't seen. That includes a change that left the same value, and one from their own other screen. They're told, and can enter it again.
- Otherwise the last count, answer or mark that's entered on a screen is the one that's saved, with no complaint, however slow the network is.

### Limits
- Each crop on my list may have a **limit**: the most that I want in a week, a whole number from 1 to 99, in the crop's unit. Anything else is refused, saying what's allowed, and so is a limit for a crop that isn't on my list. Blank means no limit, which is how every crop starts.
- A crop with a limit may be **ticked** "I'll take extras". Clearing the limit clears the tick.
- Both are saved as I go. My last entry is the one that's kept, however slow the network is, and a change to one crop never undoes one to another. If I change one crop's limit on two devices at once, the change that reaches the server last is kept.

### Dividing
- No crop is handed out beyond what was picked.
- Every crop that was picked is divided.
- Every member who is coming has one place in the order, and nobody else has any.
- **Regular rounds** come first. On my turn I get one unit of the highest crop on my list that's left and that I haven't reached my limit of. I'm never handed one that I didn't rank.
- **Extra rounds** follow. On my turn I get one unit of the highest crop that's left and that I ticked, whatever my limit.
- I'm passed over only if there's no such crop, and each kind of round ends when nobody can take anything.
- The direction reverses every round. The first extra round goes the opposite way to the last regular round in which anything was handed out, and takes the next number.
- I'm never handed more of a crop than my limit, unless I ticked it.
- No unit goes out as an extra, or is left over, while someone who came ranked that crop and has no limit on it or is short of their limit. Nothing is left over that someone who came ticked.
- Members with more missed first choices this season start earlier. A tie goes to whoever started later the last time they had a basket, even if they didn't collect it. Those who have never had one follow, and any tie that's left goes to whoever joined first. Waiting at the gate counts as having joined.
- My first choice is the crop that I rank highest among those picked that week, so a favorite that wasn't picked is no miss.
- I miss when I came and got none of my first choice. A week away never counts as a miss. Limits and ticks never change who misses.
- Nobody gets a basket or a miss for a day unless they, or a steward for them, said that they were coming on that day.
- Someone who hasn't answered counts as away: no basket, and no miss.
- The division that's saved is the one that the steward was looking at.
- A confirmed division never changes, even to correct it. Later changes to rankings, limits and ticks affect only future weeks.

### Baskets that weren't collected
- Only a steward or an admin can mark a basket "Not collected", or take the mark off. They can do so for any basket, their own too, at any time and in any season.
- A mark is for one member in one week, and every basket starts unmarked. It's refused, saying why, for someone who has no basket in that week, and for a week that isn't confirmed.
- A mark changes nothing that was handed out or left over, in that week or any other.
- A marked week is a week away for that member. The season record shows it as "Away", and counts it in "Weeks away" and not in "Came" or "Got first choice". So it's no miss either, in the record or in the next starting order.
- Once a mark is taken off, the season record shows that week as it did before the mark.

## Other rules that a user would notice
- One week is open at a time. Confirming or canceling it makes way for the next.
- My ranking carries over from week to week, with its limits and ticks. My answer doesn't.
- Moving or renaming a crop keeps my limit and tick, and a change of unit keeps the number. Taking the crop off my list forgets them. Changing a limit to another number keeps its tick.
- The first screen shows my limit and tick beside each picked crop that has them.
- Each basket gives a crop's total, and how many of those were extras. "Turn by turn" marks the extra rounds, and shows a pass for each round that someone sat out.
- My own basket in a confirmed week says where I reached my limit, and what that limit was then.
- The screens say of what's left over that nobody who came wanted any more of it.
- A week that was confirmed before there were limits has no extras.
- My latest answer counts only while the pickup is on the day that it was given for. Otherwise I haven't answered. So moving the day back makes it count again, unless I've answered since. Moving the day keeps the harvest's counts, and editing the note or the season changes no answer.
- Before a steward saves a new day, they're told how many answers will stop counting: each yes or no for the present day, from someone who takes part.
- If my answer is for another day, the first screen says that the day has moved, and asks me again. The roll call shows stewards that answer and its day.
- An answer from a screen that showed another day is refused, saying that the day has moved. So is one from the roll call.
- An answer that was saved before answers had a day is for the day that its week had at the upgrade.
- A pickup day can't be set in the past, more than four weeks ahead, or on a day that has been divided already. The server doesn't know the garden's time zone, so it accepts yesterday's date in UTC.
- A week whose pickup day has passed stays open until a steward confirms or cancels it.
- Weeks count in the order that they were confirmed. A canceled week counts for nothing.
- A season lasts until a steward marks a week as the start of a new one, which starts everyone at no misses. It can be taken back until its first week is confirmed, and earlier seasons can still be read.
- A harvest has at most 999 units of each crop. Dividing needs something picked, and someone coming.
- Each crop has one unit. A garden that wants both bunches and baskets lists the crop twice, under two names.
- No two crops have names that differ only in case or spaces. A crop that's in the open week's harvest can't be removed, or have its unit changed.
- A renamed crop keeps its place in every ranking. A removed crop drops out of every ranking. Confirmed weeks keep each crop as it was then.
- Someone whose account is disabled drops out of the open week and the starting order. Their past baskets stay, and their misses and their answer to the open week count again if they come back.
- Someone who is invited joins at once, so a steward can answer for them before they accept. Inviting them again sends a new link, and keeps their place and their record. If their invitation is withdrawn, a fresh one starts them with no misses.
- Two people may have the same name.
- The season record says only "Away" for a week when I had no basket or didn't collect it, and never why.
- Someone who has had a basket in a season stays in its record, even if they collected none.
- A steward marks a basket, or takes the mark off, with one press on the confirmed week's screen. Everyone who can see that week sees "Not collected" on the basket, beside what became of its first choice. My own basket says so wherever it's shown, and that the week counts as away.
- Someone else's change to a mark counts as seen once it has changed what the basket says, and has been showing for a moment. Until then a press on that basket is refused, saying that its mark has just been changed.
- A confirmed week goes on showing the misses that each member started it with, even if an earlier basket is marked afterward.
- The season record counts weeks away from when someone was invited or first let in. Weeks while they were disabled after that count as away too.
- If two stewards decide differently about a newcomer, the first decision stands, and the second steward is told. Someone who is turned away is disabled, and enabling them puts them back at the gate.
- If I have no basket in a confirmed week, the first screen and the week's own say that it isn't a miss, and why: I said that I was away, a steward (by name) marked me away, or I hadn't answered for that day. The latest answer decides, and a steward who marks themselves away has said so. There's no reason if I wasn't taking part then, or the week was confirmed before reasons were kept.
- The first screen leads with each confirmed basket whose pickup day isn't over, soonest first. If there are none, it ends with the last pickup's.
