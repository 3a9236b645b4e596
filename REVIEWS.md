# Reviews

## 2027-01-08, of d51bf27

I found three bugs, all on the page. I found none in dividing, the starting order, the season record, marks, or who may do what.

### What I tried
- **The built server against a model of my own:** 29 weeks in two seasons, with 100 members (14 of whom ranked), 30 crops of up to 999 units, limits, ticks and marks. Each week was confirmed three times at once, and the server was killed four times. Every order, turn, leftover, miss and "Came" agreed. The slowest query that I timed took 0.15 s.
- **Odd input and strangers:** crops' names with unusual spaces, accents and markup, days and seasons out of range, a visitor and a member at the stewards' queries, inviting a taken address, and an ADMIN_EMAIL that's already a member's. A second server on the same data, and one on a data file that's cut short, both refuse to start.
- **Scenes and Chromium:** leaving, reloading or signing out with entries on their way, a three-minute outage, a request that's overtaken, two stewards at once, a preview that changes under its dialog, tables of 29 members, and time zones at -11 and +14.

### Bugs, worst first
The names and the first week are those of `planted` and `first_week` in src/garden.tests.

**1. A limit that's typed and left in its box is never saved, and nobody is told.**
- Input: Cy opens Ranking, types 1 as the limit for Kale, and touches nothing else. Five minutes later Sam confirms the week.
- Right answer: Cy gets 1 Kale, or the screen shows that the limit isn't saved yet. It says "Changes are saved as you go", and NOTES.md says "Both are saved as I go. My last entry is the one that's kept". Unlike the harvest screen, it never says to leave the box.
- What happened: the box goes on showing 1, and Cy is handed 2 Kale in a division that can't be corrected. If Cy reloads or closes the tab instead, the limit is gone, with no question before and no notice after. I saw that in Chromium too, against the built server. Only Back gives a notice.

**2. A steward's answer or count is refused though nobody has changed it.**
- Input: the first week is confirmed, so Cy has a miss, and March 13 is open. Sam has Harvest open. The admin marks Cy's basket of March 6 "Not collected". Ten minutes later, Sam presses Coming for Cy, who has never answered.
- Right answer: it's saved. There's no change to overwrite, and NOTES.md says "Otherwise the last count, answer or mark that's entered on a screen is the one that's saved, with no complaint".
- What happened: "That wasn't saved, because this has changed since you opened it." Cy still has no answer, and nothing in that row has changed. A second press works. If Sam misses the message, Cy gets no basket. I saw it in Chromium too.
- The same happens to Cy's row after the admin ticks "Start a new season", to Ann's after she changes her name, and to a count of 12 for Kale after the admin changes Kale's picture.

**3. A first screen that's left open stays on the day when it was opened.**
- Input: March 6 is confirmed, and a week is open for March 7. Ann opens the first screen on March 6, and looks at the same tab on March 8.
- Right answer: what a reload shows. It warns that the open week's pickup day has passed, and ends with the old basket. NOTES.md has it lead only with a basket "whose pickup day isn't over".
- What happened: it still leads with "Your basket for Mar 6", and has no warning. A tab that's hidden for a week and then shown leads with the old basket too.

### For the owner to decide
These look deliberate, or are named in NOTES.md or README.md, but could hurt someone.
- **Should a change that has been on the screen for a long time count as seen?** Ann says that she's away, and Sam's roll call shows it for ten minutes. His first press of Coming for her is still refused. So is his first count over another steward's. src/entries.tests expects that, but a mark counts as seen after a moment, and NOTES.md doesn't say that counts and answers differ.
- **May members read each other's limits from a confirmed week?** Bo sees "Basil 2 bunches (1 extra)" in Cy's basket, which tells him that Cy's limit is 1 and is ticked. The turns show much of each ranking too. NOTES.md says that only I can read my limits and ticks, and mentions only stewards as able to work them out.
- **Should two people with one name be told apart?** With two Anns, the roll call has two identical rows, and their baskets may differ only in their place. A steward has to guess whom to answer for, or whose basket to mark.
- **Is a second refusal all right when two stewards mark one basket at once?** The later one is told. When they take the mark off a minute later, they're told again that it "has just been changed", and have to press once more.

## 2027-01-08, a second look, of dc9b110

The code is the same as above, and I looked where that review didn't. I found three more bugs, of which only the first affects a basket.

### What I tried
- **Upgrades:** data from the first build (6cd5967) and from the one before marks (99cdf45), each with a confirmed week, an open week, a newcomer and tabs left open. Baskets, previews and misses were kept. Both older builds then refuse the new data.
- **Accounts and mail:** joining with an invited or taken address, invitations that were expired, withdrawn or disabled, changes of role under an open screen, Back after signing out, and two admins demoting each other at once, 40 times. Restarting doesn't restore a demoted or disabled ADMIN_EMAIL. A relay that refused, deferred or hung on three addresses held up none of 40 others, and a queued invitation outlasted a restart.
- **The page, in scenes and Chromium:** bad numbers, dragging or moving a crop while its limit is being typed (by mouse and by touch), dialogs whose week is confirmed or moved under them, jumping between weeks by Back, sorting and paging the tables, nine tabs at once, printing in dark mode, and random presses from seven screens.
- **Size:** 156 weeks in one season, canceling a week with 1,000 crops, and 30 crops of 999 units among 35 members on a phone's screen, with the processor slowed four times. The slowest screen took 2.4 s.
- **Not tried:** backups and the Dockerfile, since this machine's toolchain can't run `stet deploy docker`. `stet release` passed, but lacks the tool for `--verify`.

### Bugs, worst first
The names and the first week are again those of `planted` and `first_week`.

**1. A limit that isn't allowed is dropped with no message if the member leaves by the menu.**
- Input: Cy wants no kale this week. He opens Ranking, types 0 as the limit for Kale, and presses Week. Sam then confirms.
- Right answer: Cy is told that 0 wasn't saved. NOTES.md says "Anything else is refused, saying what's allowed". A bad count does that: after 2.5 and a press on "Preview the division", its message shows on the preview.
- What happened: the first screen opens with no message, Kale still has no limit, and Cy is handed 2 Kale. With 100 or 1.5 there's no message either, and if he had a limit already, that one stays. I saw the 0 in Chromium too, by mouse and by touch. Unlike the first review's bug 1, the box is left here, and a valid number would have been saved.

**2. Someone who was at the gate during an upgrade from the first build is counted away for weeks before they were let in.**
- Input: on 6cd5967, Di joins and waits, and a week is confirmed. Start today's build on that data, confirm a second week, and only then let Di in.
- Right answer: "Not yet a member" for both weeks, which is what the same steps give from 99cdf45. NOTES.md says that the record "counts weeks away from when someone was invited or first let in".
- What happened: her record has "Away" for both, even the week that today's build confirmed. Her misses aren't affected. It matters only to a garden that began before 49ba8bc.

**3. One member's name can garble other people's on everyone's first screen.**
- Input: a week is open, and only Sam has answered. Ann changes her name to "Ann" followed by U+202E, the invisible right-to-left override.
- Right answer: "No answer yet: Admin, Ann, Bo, Cy", or her name is refused. She shouldn't be able to change how anyone else's reads.
- What happened: the name is saved, and Chromium shows Sam "No answer yet: Admin, AnnyC ,oB ,".

### For the owner to decide
- **Should disabling an admin end the invitations that they sent?** Al, an admin, invites a second address as an admin, and is then disabled. The link still works, and the new admin can disable the one who removed Al. The invitation is listed under People, but nothing there says who sent it.
- **Should inviting someone again keep their role?** Di's invitation as a steward expires, and the admin invites her again by name and address. The form's role starts at "member", so she's demoted with no warning. src/membership.tests expects the new role to replace the old, and NOTES.md doesn't say.
- **Should a basket from an earlier season still say that its miss counts?** Cy misses on March 6, and March 13 is opened as a new season. His first screen has "No misses" beside his name, and below it "That counts toward an earlier start", which is no longer so.
