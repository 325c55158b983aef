# Keepers of the Tide Pools

A shore-building game for a class or a family. A keeper types or draws a shore, a day of tides and its creatures, and hands out a code. Each child takes a stretch and moves a few rocks to trap the falling tide. Everyone sees the water at any hour, who lives where, and whose wall changed whose pools. They win together, once every creature has the homes that it wants and every wish is granted.

A creature can need some dry hours as well as bear only so many, so each has its own zone of the shore. The keeper can give each stretch a wish, for some homes there for one creature. A wish that no placing of rocks could grant is refused. But each wish is judged alone, and the homes that creatures want aren't judged at all, so **a shore may still be impossible to win.**

    ADMIN_USERNAME=admin ADMIN_PASSWORD=… stet run --watch    # then open http://127.0.0.1:8081
    stet prove
    stet test --scripts

Sign in as the admin and press **Make a shore**, which offers four ready-made ones, or make someone else a keeper under **People**. Children create their own accounts, with no email. With no settings the server still starts, but has only the practice shore. The tests and `--watch` need Node 22.15 or later, and some tests need Chromium or Python.

Children who share a name on a shore are numbered there, as in "Sam (2)". Names are compared without their case or the spaces at their ends. Letters that only look alike count as different, so "Sam" with a Cyrillic "а" gets no number. Differences that can't be seen count too, such as a zero-width character, or two spaces in "Mary Jo". An accented letter is the same whether it's typed as one character or two.

NOTES.md has the rules and the open questions. share/ has the game, which both sides run, so start at share/water.stet. src/ is the server, whose rules are in state.stet and access.stet. site/ is the page.

## Setting up several teams
A shore has eight builders at most, so a class of 30 needs four shores.
1. Make one shore, and get it as you want it. Later changes to it won't reach its copies.
2. Open its **⋯** menu and press **Make a copy**. You're then on "Mussel Bay (2)", say, which has its own code and no players or rocks. Press it again there for each further team.
3. Give each team the code at the top of its own shore. **Shores** lists them all with their scores, and you can rename one under **Change the shore**.

To borrow a colleague's shore, join it by its code and make a copy, which you keep. You stay on theirs until you leave it. Only keepers and admins can make copies.

## If the network drops
One press is done once at most. If the page can't find out whether it was, it says "This may or may not have been saved". **Each later press is a new request,** carried out on the shore as it is then, even straight after the outage. So look under **Shores** before pressing **Make a copy** again, or **Save shore** for a new shore, since that may make a second one. Until that tab is closed or signed out, a double click on **Pause building** can count as two presses.

## How sure we are

**Proved for every shore, tide and hour** (share/water.stet, habitat.stet, board.stet, diary.stet, wishes.stet, most_homes.stet and placings.stet):
- Where all the ground on the way is lower than the tide, the water is at the tide's level. Anywhere else it never rises, and behind a wall that no tide tops it's always dry.
- A pool is level, and is no higher than either of its rims.
- A wall traps water. When the sea leaves, a pool is full to the top of the highest wall on its seaward side, and each hour after that it sinks by just the weather's rate, until it's dry.
- A creature lives on every spot that's never dry for longer than it can bear, but is dry for as long as it needs at some time of day, and on no other. That holds for a spot's residents and for a creature's list of homes.
- The count of happy creatures, each stretch's count of homes, each wish's progress and the gains in the diary count just those homes.
- A wish is granted exactly when its creature has enough of those homes within its stretch. The shore thrives exactly when every creature is happy and every wish is granted. A move's diary entry lists just the wishes that it granted, and those that it spoiled.
- The most homes that a wish could get is exact. No allowed placing of everyone's rocks gives more, and some placing gives that many.
- A move shifts one rock as asked. It's allowed exactly when it takes a rock that's there to another place in the same stretch, or its bucket, that has room.
- A changed shore keeps its rocks, unless the ground or the number of stretches differs, or a stretch would have too many out.

These proofs stop at the values that the page is given. How it draws them is only tested, and so are the rate of each kind of weather and how spots are grouped into hollows. They also take a shore's set-up as given. So it's only tested that its ground, tides, needs and wishes are the ones that the keeper typed, and that each need and wish goes with the right creature and stretch, even after a renaming or a removal. Which spots make up a stretch is tested for every size of shore.

**Proved for every change that the server can make** (src/state.stet), trusting Stet's store. Each is checked as a change is saved too, and no change skips the proofs.
- A player changes only the piles in their own stretch, and none while the shore is paused. The one exception is that the keeper can put every rock back.
- Only a keeper or an admin makes a shore, and only its own keeper changes its set-up or its code, pauses it or deletes it. Its set-up includes its needs and wishes.
- Every saved wish, taken alone, can be granted by some allowed placing of rocks. A release won't start on saved shores that break this.
- A new shore has no players, rocks or diary.
- Nobody puts someone else on a shore or one of its stretches, and only the keeper takes someone else off. Nobody sets someone else's name.
- Only a shore's players and its keeper tend its stretches. It has at most 40 players, nobody is on it twice, and no two people on it go by the same name. A release won't start on saved shores that break these four.
- A shore has a name for everyone on it, and for nobody else, and they keep it for as long as they're on it. Giving an older release's shores their names is only tested, and so is which number a child gets.
- Each move adds one entry to the diary, with its player's name on that shore, its time and the move that was made, and keeps the latest 19 others as they were. The only other change to a diary is that its keeper empties it, leaving no rocks out.

**Proved of each call that the server carries out** (src/accepting.stet, keeping.stet, lasting.stet, privacy.stet, reset.stet and shores.stet), trusting the sign-in to say who is calling.

Playing and keeping:
- Every allowed move is accepted, unless the shore is paused. Anyone on a shore who has no stretch can take a free one. What's saved is what they asked for.
- The check on a new or changed shore's wishes passes exactly when each can be granted. The words of its refusal are only tested, and so is refusing a creature that needs more dry hours than it can bear.
- A shore's rocks and its diary change only when someone moves a rock, or the keeper puts them all back, deletes the shore or saves a change and agrees to that loss. Agreeing to lose just the diary never moves a rock. The server takes the page's word for what was agreed.
- The loss that's worked out for a change is exactly what it would do: nothing, empty the diary, or put rocks back too.
- The keeper can remove any player, who is then off the shore and its stretches, and the shore gets a new code.
- The keeper, and nobody else, can make a new code, even during a pause. That changes nothing else about the shore.

Copies:
- Just the keepers and admins on a shore can copy it. They're refused only if the check on its names fails, as it can for an old shore. That check is only tested.
- A copy has exactly its shore's saved set-up, so the same rocks give the same water, homes, wishes and score. Its maker keeps it. It has a new code, and no players, rocks, diary or pause.
- A copy's name differs from that of each shore in its maker's list. Its words and number are only tested.
- Copying adds one shore, and changes none that was there. Any other call about a shore changes only that one, so a copy and its shore are separate.

Who gets in, and what they see:
- Joining lets someone onto only the shore whose present code they gave, and not while its keeper is disabled. How codes are compared is only tested, and so is that a disabled keeper's code gets the reply of a wrong one.
- The check on a password code passes exactly when its maker is an enabled admin, or none was recorded. It's only tested that every new code's maker is recorded, that failing the check saves nothing, and that the reply is a wrong code's.
- Someone on a shore is sent its saved set-up, rocks, diary and pause, their own stretch, and the right name for each person listed. Who is listed, and which stretches the others tend, is only tested.
- Someone's list of shores has only those that they're on, each just as they'd see it by itself. That it has them all is only tested.
- Someone who isn't on a shore gets just the reply that they would if it didn't exist, whether they ask about that shore or another.
- No reply to anyone but its keeper depends on a shore's code.
- No reply about a shore depends on the name on a child's account, unless the child and the caller are both on it. Joining copies that name to the shore, and the diary keeps the names of those who've left.

These proofs have some gaps in common:
- They don't show that a press on the page is carried out. That's only tested.
- A "new code" is whichever one the server has just drawn. That it's random, and so differs from the old one, is only tested.
- The rules about every call or reply cover the calls that take a shore's id, which are listed by hand in src/requests.stet. That includes copying, but not joining or making a shore from the form.
- The rules about secrets cover refusals too, but look at one reply at a time. They'd miss a call that copied a secret to where a later reply shows it.
- None covers how long a reply takes, or a call that panics.

**Proved of the page** (site/src/app.stet): it only asks the server to put every rock back, to delete a shore, or to save a change that may lose rocks or a diary, after a yes to a question. What that question says, that it's in sight, and that a save which loses nothing asks nothing, are only tested. The compiler also checks that every save goes through site/src/presses.stet, apart from a rock's move and the forms for joining, signing in and choosing a password.

**Checked whenever a shore changes,** by its types: no stretch has more rocks out than its supply, no pile is over four high, and no stretch has two players. It's proved that an allowed move passes the first two.

**Only tested:**
- That no route at all gives a player the code, or gives an outsider a shore's name, set-up, rocks or children, or that it exists. Nor does any but an admin's show whose username is whose. These tests play a scene in two worlds and compare every reply, and they find new exports by themselves. They leave out joining with the real code, and creating or signing in to the secret account. The compiler also limits which functions can open a saved shore.
- That every other valid request is accepted and does what it should, which is compared with a plain model over 128 random games. As many again compare the diary's wishes with a model that runs the tide hour by hour.
- That people who act at once get what they would by taking turns. The gate makes over 2,000 runs, of twenty-two kinds of clash.
- That each ready-made shore can be won.
- That earlier releases' data opens and plays, and that their half-made shores come back. src/upgrades has what they wrote.
- That one press of **Make a copy** makes one copy at most, with lost replies and across a crash.
- That a press is never taken for an earlier one. Sixteen buttons are each pressed again after being left in doubt, with and without a reload.
- That a password code stays until it's closed, whatever happens to the list of people.
- That a change of needs or wishes keeps the diary.
- Accounts, which names a person, a shore or a creature may have, roles, lost replies, restarts, a keeper's unsaved work, and all that the page shows.

## Stet's parts
The page uses the look, data_table, dialog, drafts, menus, tabs, toasts, tooltips, relative_time, avatar and icons. It leaves out:
- zoomable, since dragging on the picture moves a rock. A small screen scrolls the shore, or shrinks it to fit.
- sortable, since rocks have no order, and their piles are part of a drawing.
- shortcuts, since every move is an ordinary button that the keyboard reaches.
- undo, since a shore is shared, and any rock can be moved back.

## Putting it online
The app is for a school's or a family's own network, so calls are limited only by Stet's defaults. Anyone who can reach it can make an account. A review measured one account trying over 4,000 shore codes a second, of the 7.6 million million that there are, which added nearly 1 MB a second to the log. Other people's moves still took under 0.1 s. Before putting it on the open internet, limit the calls in src/routes.stet.

Stet's pages are experimental, and `stet doc KNOWN.pages` lists their known bugs.

For a hosting service, run `stet release --verify --target x86_64-linux-gnu` and then `stet deploy docker`, which adds a Dockerfile and out/backup. Ship everything in out/, and give it these settings. `stet doc DEPLOY BACKUPS` has the rest.
- HOST=0.0.0.0 serves other machines, and PORT is 8080 by default. HOSTS lists the names that people call it by, separated by commas, such as notes.example.com or a router's nas.lan or nas.fritz.box. The server refuses any other, apart from an address or a local name such as localhost.
- STET_BEHIND_PROXY=https says that a proxy in front of it handles TLS. With no proxy, as on a local network, set it to `none`. Passwords and cookies then travel unencrypted.
- DATA is the folder that it saves in, which has to be on a disk that lasts. After the first start, set DATA_THERE=1, so that it won't start empty if that disk is missing. Back it up with `out/backup --from FOLDER --to NEW_FOLDER`, and never with cp. Do that before an upgrade too, since an earlier release may not open what a later one has saved.
- ADMIN_USERNAME and ADMIN_PASSWORD add an admin. If no admin can sign in, a new username adds another. Admins can demote or disable each other. They hand out the codes that replace forgotten passwords, so one could sign in as someone else.
