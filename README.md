# Keepers of the Tide Pools

A shore-building game for a class or a family. A keeper types or draws a shore, a day of tides and its creatures, and hands out a code. Each child takes a stretch and moves a few rocks to trap the falling tide. Everyone sees the water at any hour, who lives where, and whose wall changed whose pools. They win together, once every creature has the homes that it wants.

    ADMIN_USERNAME=admin ADMIN_PASSWORD=… stet run --watch    # then open http://127.0.0.1:8081
    stet prove
    stet test --scripts

Sign in as the admin and press **Make a shore**, which offers three ready-made ones, or make someone else a keeper under **People**. Children create their own accounts, with no email. With no settings the server still starts, but has only the practice shore. The tests and `--watch` need Node 22.15 or later, and some tests need Chromium or Python.

NOTES.md has the rules and the open questions. share/ has the game, which both sides run, so start at share/water.stet. src/ is the server, whose rules are in state.stet and access.stet. site/ is the page.

## How sure we are

**Proved for every shore, tide and hour** (share/water.stet and habitat.stet):
- Where all the ground on the way is lower than the tide, the water is at the tide's level. Anywhere else it never rises, and behind a wall that no tide tops it's always dry.
- A pool is level, and is no higher than either of its rims.
- A spot is never judged to suit a creature that would be dry there for longer than it can bear.

**Proved for every change that the server can make** (src/state.stet), trusting Stet's store:
- A player changes only the piles in their own stretch, and none while the shore is paused. The one exception is that the keeper can put every rock back. Which spots make up each stretch is only tested.
- Only a keeper or an admin makes a shore, and only its own keeper changes its set-up, pauses it or deletes it.
- Nobody puts someone else on a shore or a stretch, and only the keeper takes someone else off.

**Checked whenever a shore changes,** by its types: no stretch has more rocks out than its supply, no pile is over four high, and no stretch has two players.

**Only tested:**
- That pools hold their water and sink at the weather's rate, which is compared with a slow model.
- That creatures get every home that suits them, and the scores, the lists and the diary.
- That a fair move is accepted, and that each ready-made shore can be won.
- That outsiders can't see a shore, players its code, or anyone but admins whose username is whose. The compiler also limits which functions can open a saved shore.
- Accounts, people acting at once, lost replies, restarts, and all that the page shows.

## Stet's parts
The page uses the look, data_table, dialog, menus, tabs, toasts, tooltips, relative_time, avatar and icons. It leaves out:
- zoomable, since dragging on the picture moves a rock. A small screen scrolls the shore, or shrinks it to fit.
- sortable, since rocks have no order, and their piles are part of a drawing.
- shortcuts, since every move is an ordinary button that the keyboard reaches.
- undo, since a shore is shared, and any rock can be moved back.

## Putting it online
Stet's pages are experimental, and `stet doc KNOWN.pages` lists their known bugs.

For a hosting service, run `stet release --verify --target x86_64-linux-gnu` and then `stet deploy docker`, which adds a Dockerfile and out/backup. Ship everything in out/, and give it these settings. `stet doc DEPLOY BACKUPS` has the rest.
- HOST=0.0.0.0 serves other machines, and PORT is 8080 by default. HOSTS lists the names that people call it by, separated by commas, such as notes.example.com or a router's nas.lan or nas.fritz.box. The server refuses any other, apart from an address or a local name such as localhost.
- STET_BEHIND_PROXY=https says that a proxy in front of it handles TLS. With no proxy, as on a local network, set it to `none`. Passwords and cookies then travel unencrypted.
- DATA is the folder that it saves in, which has to be on a disk that lasts. After the first start, set DATA_THERE=1, so that it won't start empty if that disk is missing. Back it up with `out/backup --from FOLDER --to NEW_FOLDER`, and never with cp.
- ADMIN_USERNAME and ADMIN_PASSWORD add an admin. If no admin can sign in, a new username adds another. Admins can demote or disable each other. They hand out the codes that replace forgotten passwords, so one could sign in as someone else.
