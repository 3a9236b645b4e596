# Garden Harvest Picks

A web app, written in Stet, for a shared garden that divides each week's harvest by taking turns. A steward opens the week and counts what was picked. Members say whether they're coming, and rank the crops. The steward previews the division and confirms it. Everyone then sees their basket, each turn that led to it, and the season's record of missed first choices, which sets the next starting order.

NOTES.md has the garden's rules, and the questions that the brief leaves open.

## Starting it
    stet build
    ADMIN_EMAIL=you@example.com ADMIN_PASSWORD=… SMTP=log tmp/main

Open http://127.0.0.1:8080 and sign in. The admin is a steward too: add crops under Crops, open a week under Harvest, and invite people or let them in under People. `SMTP=log` prints their codes and links in place of mailing them. Admins give out roles, and can demote or disable each other.

`stet run --watch` serves the app while you work on it. That and the tests need Node 22.15 or later, and the scripts in test/ need Chromium and Python. The gate is `stet prove --thorough`, and then `stet test --thorough --scripts`.

## What's proved
Of every change that the server can save (`State.rules` in src/state.stet):
- No crop is handed out beyond what the steward entered as picked.
- Every member who is coming has a place in the division. Someone who is away, or hasn't answered, has none, and so gets no miss.
- Members with more misses start earlier. Which season a week counts in, and how ties are broken, are only tested.
- A confirmed division never changes, and nor do the rankings saved with it.
- Only a steward lets people in, changes the crops or the week, answers for someone else or confirms a division. Only I change my ranking.

Of the functions that divide, for any harvest and any rankings (src/turns.stet and src/division.stet):
- Turns go down the order and back, and skip nobody who still wants something.
- Each pick is that member's highest choice that's left, and nothing that's wanted is left over.
- A member misses exactly when they get none of the highest crop on their list that was picked.

The compiler also checks that a saved ranking is opened only for its owner, or to divide a harvest.

## What's only tested
- That those functions come to an end, and are given each member's ranking and the whole harvest.
- That the division which is saved is the one the steward saw, even with a stale screen, two stewards at once, a lost reply or a crash.
- That visitors and newcomers see nothing, that someone who is disabled drops out, and that no reply shows more of a ranking than the baskets do.
- Dates, the list of crops, editing a ranking, accounts, and everything on the page.

## Finding your way
Start with src/turns.stet, division.stet and standings.stet, which are plain functions. src/state.stet has what's saved, and src/access.stet says who may do what. The other files in src/ serve the screens in site/src/. Most scenes start from the garden in src/garden.tests.

The page uses Stet's look, data_table, sortable, dialog, menus, tabs, toasts, tooltips, icons and avatar. It leaves out two parts that might have fitted. A combobox would hide the crops that a member has yet to rank, where tiles show them all. data_table's grid would have made a spreadsheet of the harvest, which is counted on a phone. Crops are drawn as emoji, for their color.

## Putting it online
Stet's pages are experimental, and `stet doc KNOWN.pages` lists their known bugs.

For a hosting service, run `stet release --verify --target x86_64-linux-gnu` and then `stet deploy docker`, which adds a Dockerfile and out/backup. Ship everything in out/, and give it these settings. `stet doc DEPLOY BACKUPS` has the rest.
- HOST=0.0.0.0 serves other machines, and PORT is 8080 by default. HOSTS lists the names that people call it by, separated by commas, such as notes.example.com or a router's nas.lan or nas.fritz.box. The server refuses any other, apart from an address or a local name such as localhost.
- STET_BEHIND_PROXY=https says that a proxy in front of it handles TLS. With no proxy, as on a local network, set it to `none`. Passwords and cookies then travel unencrypted.
- DATA is the folder that it saves in, which has to be on a disk that lasts. After the first start, set DATA_THERE=1, so that it won't start empty if that disk is missing. Back it up with `out/backup --from FOLDER --to NEW_FOLDER`, and never with cp.
- ADMIN_EMAIL and ADMIN_PASSWORD add an admin. Use an address that's yours, since its mail can reset the password. If no admin can sign in, a new address adds another.
- SMTP is the mail relay's HOST:PORT, and SMTP_LOGIN is user:password@HOST if it needs a login. MAIL_FROM is the sender's address, and SITE_URL is where a mail's links lead.
