# Garden Harvest Picks

A web app, written in Stet, for a shared garden that divides each week's harvest by taking turns. A steward opens the week and counts what was picked. Members say whether they're coming, rank the crops, and may limit how much of each they want. The steward previews the division and confirms it. Everyone then sees their basket, each turn that led to it, and the season's record of missed first choices, which sets the next starting order. A steward can mark a basket that nobody collected, which then counts as a week away.

NOTES.md has the garden's rules.

## Starting it
    stet build
    ADMIN_EMAIL=you@example.com ADMIN_PASSWORD=… SMTP=log tmp/main

Open http://127.0.0.1:8080 and sign in. The admin is a steward too: add crops under Crops, open a week under Harvest, and invite people or let them in under People. `SMTP=log` prints their codes and links in place of mailing them. Admins give out roles, and can demote or disable each other.

`stet run --watch` serves the app while you work on it. That and the tests need Node 22.15 or later, and the scripts in test/ need Chromium and Python. The gate is `stet prove --thorough`, and then `stet test --thorough --scripts`.

## What's proved
Of every week that the server can confirm, by any route (`State.rules` in src/state.stet):
- It's the open week, with its day and note, and confirming closes it. It counts in the last week's season, or in the next if it was set to start one.
- It has every crop that the steward entered as picked, and none is handed out beyond that.
- Every member who is coming has just one place. Coming means that their latest answer, or a steward's for them, is a yes for that very day. Anyone else, and anyone who is recorded as having left, has no place and gets no miss.
- Each member with no place is saved with the true reason: their own no, the no of the steward who is named, or no answer for that day. No reason is added, changed or removed later.
- Members with more misses this season start earlier, and a miss doesn't count while its basket is marked "Not collected". A tie goes to whoever started later the last time they had a basket, collected or not. Those who have never had one follow, and any tie that's left goes to whoever joined first.
- Turns go down the order and back, and skip nobody who could take something. Extra rounds begin once nobody can take a regular turn, and carry on the rounds' numbers and changes of direction.
- On a regular turn, a member gets the highest crop on their list that's left and that they haven't reached their limit of. In an extra round, they get the highest that's left and that they ticked.
- Nobody is handed more of a crop than their limit, unless they ticked it.
- No unit goes out as an extra, or is left over, while someone who came ranked that crop and has no limit on it or is short of their limit. Nothing is left over that one of them ticked.
- A member misses exactly when they get none of the highest crop on their list that was picked.
- It's saved with the rankings that it was divided by, limits and ticks included, and no others. Neither it nor they ever change.

Dividing is also proved to come to an end.

Of every change that the server can save:
- Only a steward lets someone take part in the turns, changes the crops or the week, answers for someone else or confirms a division. An admin counts as a steward.
- Only a member can change their own ranking, with its limits and ticks.
- An answer says who really gave it, and the day that the pickup was on then. None is removed while its week is open, and a new week starts with none.
- Only a steward marks a basket "Not collected" or takes the mark off, and only in a week that was confirmed already.
- Each change to a count, an answer or a mark gets a new number, its *revision*, by which the server can tell that a screen is out of date.
- Nobody can choose or change when someone joined.
- A crop that's counted in the open week can't be removed, or have its unit changed.

Of counting, answering and editing the week (src/weeks.stet and src/this_week.stet):
- The count or the answer that's saved is the one that was sent. That a steward's entry leaves the other counts and answers alone is only tested.
- An answer is saved only if it's for the day that the pickup is on.
- An entry on the harvest screen replaces only the revision that the steward saw, or that screen's own last entry.
- Editing a week's details changes no saved count or answer, though moving the day stops the answers from counting.

Of changing a limit or a tick (src/rankings.stet):
- What was sent is saved. A new number keeps the tick, clearing the limit clears it, and the list and every other crop's limit stay as they were.

Of marking a basket (src/basket_marks.stet, standings.stet and record.stet):
- What was sent is saved, and no other mark changes.
- A steward is refused just when there's no such basket in a confirmed week, or another screen has changed the mark since they saw it.
- A mark adds no miss, changes no last start, and changes nobody else's misses. Taking it off gives back the misses that there were.
- A member's row in the season record has "Away" for each marked week, and a mark that's been taken off leaves no trace in it. That the row is made from the saved marks, what its other weeks show, and the record's totals are only tested.

Of what people are sent (src/privacy.stet and src/outcome.stet):
- A member is sent nothing of anyone else's ranking, limits or ticks, now or in a past week, beyond the baskets, turns and misses that were confirmed. Those can give a lot away: "2 bunches (1 extra)" shows everyone a limit of 1. A steward can work out more from previews, and is trusted with that.
- A member is sent nothing of the reason that was saved for someone else's having no basket. While a week is open, though, everyone sees who is away and who hasn't answered.
- A newcomer who asks to see any part of the garden is refused.
- In the list of everyone's baskets, in a preview or a confirmed week, each has its true member, place, miss, and count and extras of each crop. Each turn that's listed is one of that member's picks, in its true round. The names and units, that no turn is left out, and the "Your basket" panel are only tested.

The compiler also checks that only a few functions, listed in src/main.stet, can open a ranking or a reason: those that read it for its owner, preview or confirm a division, or check the rules.

### Where the proofs stop
- They're about the server. What the page shows and sends is only tested, and they take its word for which day it showed, which revision was seen and which screen it is.
- They take the word of Stet's store and sign-in for who is calling, and in what role. Giving out roles, disabling an account, and recording that someone has left are only tested.
- Apart from marking a basket, they don't say that a valid request is accepted. They say nothing of one that panics.
- They cover this build's changes, and not weeks that an earlier build confirmed.
- Those about privacy cover the queries that `privacy.Query` lists. They leave out the steward's preview, the list of people, the reply to a change, and how long a reply takes.

## What's checked at run time
All of the rules about saving are checked at each change too, and one that's broken saves nothing. One isn't proved: that the open week's id sorts after every confirmed week's. Given that, it's proved that weeks count in the order that they were confirmed. That rule, and that counted crops exist, are also checked when the server starts on an earlier build's data.

That a limit is from 1 to 99, and is for a crop in its ranking, is checked wherever one is made or read.

## What's only tested
- That a valid request is accepted. src/model.tests plays generated seasons against a plain model, and src/routes.tests searches for a request that panics.
- That the division which is saved is the one the steward saw, even with a stale screen, two stewards at once, a lost reply or a crash.
- That someone who is disabled, demoted or uninvited is recorded as having left, and that a disabled account can do nothing. src/membership.tests takes an account through generated changes.
- That the page sends the day and the revision that it showed, and that its last entry is saved with no complaint. src/entries.tests makes generated entries over a bad network, while someone else makes theirs.
- That each basket's last press is saved over a bad network, and doesn't overwrite a change that the steward hasn't had time to see. That "Not collected" shows on the right baskets, and that marks outlast a restart.
- That the page saves a member's last limit and tick over a bad network, and refuses other numbers. That of two devices' limits, the last to arrive is kept. That limits and ticks outlast a move, a new name or unit and a new week, and go when the crop leaves the list.
- That limits and ticks never change who misses. src/division.tests divides generated rankings with and without them.
- What a member is shown of their own limits, and of those that they reached.
- The warning before a day is moved, and what members and stewards are shown of an answer for another day.
- That a member reads the reason that was saved for them, with the steward's present name.
- That an answer which an earlier build saved is for its week's day.
- That visitors see nothing, that newcomers change nothing of the garden, that members are refused the stewards' screens, and that only stewards see email addresses.
- That neither the preview nor a mutation's reply shows more of a ranking, a limit or a tick than the turns do.
- That every link opens the screen that it names, with the right entry marked in the menu. src/links.tests finds the links and presses them, in each role and at four stages of the garden. That no message covers the menu, at five widths.
- That a week can still be opened and confirmed after the clock is set back.
- Dates, crops' names, editing a ranking, what's shown as left over, the season record, accounts and their roles, and everything on the page.

## Finding your way
Start with src/turns.stet, division.stet and standings.stet, which are plain functions. src/state.stet has what's saved, and src/access.stet says who may do what. The other files in src/ serve the screens in site/src/. Most scenes start from the garden in src/garden.tests.

The page uses Stet's look, data_table, sortable, dialog, menus, tabs, toasts, tooltips, icons and avatar. It leaves out two parts that might have fitted. A combobox would hide the crops that a member has yet to rank, where tiles show them all. data_table's grid would have made a spreadsheet of the harvest, which is counted on a phone. Crops are drawn as emoji, for their color.

## Putting it online
Stet's pages are experimental, and `stet doc KNOWN.pages` lists their known bugs.

For a hosting service, run `stet release --verify --target x86_64-linux-gnu` and then `stet deploy docker`, which adds a Dockerfile and out/backup. Ship everything in out/, and give it these settings. `stet doc DEPLOY BACKUPS` has the rest.
- HOST=0.0.0.0 serves other machines, and PORT is 8080 by default. HOSTS lists the names that people call it by, separated by commas, such as notes.example.com or a router's nas.lan or nas.fritz.box. The server refuses any other, apart from an address or a local name such as localhost.
- STET_BEHIND_PROXY=https says that a proxy in front of it handles TLS. With no proxy, as on a local network, set it to `none`. Passwords and cookies then travel unencrypted.
- DATA is the folder that it saves in, which has to be on a disk that lasts. After the first start, set DATA_THERE=1, so that it won't start empty if that disk is missing. Back it up with `out/backup --from FOLDER --to NEW_FOLDER`, and never with cp.
- ADMIN_EMAIL and ADMIN_PASSWORD add an admin. Use an address that's yours, since its mail can reset the password. If no admin can sign in, a new address adds another.
- SMTP is the mail relay's HOST:PORT, and SMTP_LOGIN is user:password@HOST if it needs a login. MAIL_FROM is the sender's address, and SITE_URL is where a mail's links lead.
