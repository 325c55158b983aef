# Keepers of the Tide Pools

This is a shore-building game for a class or a family. It shows children how the tide decides who can live where, and how one person's wall changes a neighbor's pools.

A grown-up, the keeper, sets up a shore with its ground, a day of tides and its creatures, and hands out its code. Each child tends a stretch of it, and moves a few rocks to trap the falling tide. A creature settles wherever it's neither too dry nor too wet, and a stretch can also have a wish, for some homes there for one creature. Everyone wins together when the shore thrives, which is once every creature has the homes that it wants and every wish is granted.

## A first game
You need Stet, and Node 22.15 or later. Run this in the project's folder, and open http://127.0.0.1:8081.

    ADMIN_USERNAME=admin ADMIN_PASSWORD=limpets-love-rocks stet run --watch

1. Sign in as `admin`, with the password `limpets-love-rocks`. Choose another before anyone else can reach the server.
2. Press **Make a shore**, leave Limpet Cove as it is, and press **Save shore**. The score says "Happy creatures: 1 of 4".
3. Press **Tend A**, and then press **+** under spot 3 three times. Press **Run the tide** to watch the sea leave a pool behind your wall. The blenny now has the five homes that it wants.
4. Stretch B needs a builder too. In a private window, open the same address and press **Create an account**, as a child would. No email is needed. Then type in the shore code from the top of the keeper's screen, and press **Join**. Or, to play alone, open the shore's **⋯** menu and press **Give up your stretch**.
5. Press **Tend B**, and then press **+** under spot 9 three times. The score says "The shore is thriving!"

There are four ready-made shores, and each can be won. You can also type or draw your own, but **a shore of your own may be impossible to win.** A wish that no placing of rocks could grant is refused, but each wish is judged alone, and nothing checks the homes that creatures want.

## Setting up several teams
A shore has eight builders at most, so a class of 30 needs four shores. To let a colleague make shores too, have them create an account, and make them a keeper under **People**.
1. Make one shore, and get it as you want it. Later changes to it won't reach its copies.
2. Open its **⋯** menu and press **Make a copy**. You're then on "Mussel Bay (2)", say, which has its own code and no players or rocks. Press it again there for each further team.
3. Give each team the code at the top of its own shore. **Shores** lists them all with their scores, and you can rename one under **Change the shore**.

To borrow a colleague's shore, join it by its code and make a copy, which you keep. You stay on theirs until you leave it. Only keepers and admins can make copies.

## If the network drops
One press is done once at most. If the page can't find out whether it was, it says "This may or may not have been saved". **Each later press is a new request,** carried out on the shore as it is then, even straight after the outage. So look under **Shores** before pressing **Make a copy** again, or **Save shore** for a new shore, since that may make a second one. Until that tab is closed or signed out, a double click on **Pause building** can count as two presses.

## Putting it online
The app is for a school's or a family's own network, so calls are limited only by Stet's defaults. Anyone who can reach it can make an account. One account can try over 4,000 shore codes a second, of the 7.6 million million that there are, which adds nearly 1 MB a second to the log. Before putting it on the open internet, limit the calls in src/routes.stet.

Stet's pages are experimental, and `stet doc KNOWN.pages` lists their known bugs.

For a hosting service, run `stet release --verify --target x86_64-linux-gnu` and then `stet deploy docker`, which adds a Dockerfile and out/backup. Ship everything in out/, and give it these settings. `stet doc DEPLOY BACKUPS` has the rest.
- HOST=0.0.0.0 serves other machines, and PORT is 8080 by default. HOSTS lists the names that people call it by, separated by commas, such as notes.example.com or a router's nas.lan or nas.fritz.box. The server refuses any other, apart from an address or a local name such as localhost.
- STET_BEHIND_PROXY=https says that a proxy in front of it handles TLS. With no proxy, as on a local network, set it to `none`. Passwords and cookies then travel unencrypted.
- DATA is the folder that it saves in, which has to be on a disk that lasts. After the first start, set DATA_THERE=1, so that it won't start empty if that disk is missing. Back it up with `out/backup --from FOLDER --to NEW_FOLDER`, and never with cp. Do that before an upgrade too, since an earlier release may not open what a later one has saved.
- ADMIN_USERNAME and ADMIN_PASSWORD add an admin. Without one the server still starts, but has only the practice shore. If no admin can sign in, a new username adds another. Admins can demote or disable each other. They hand out the codes that replace forgotten passwords, so one could sign in as someone else.

## How sure we are
Something that's proved holds for every input, and something that's tested holds for the cases that were tried. The proofs trust Stet's store and its sign-in. Their finer limits are written beside their claims.

**These are proved of the game,** in share/:
- The sea only gets over ground that's lower than the tide. A stranded pool is level, is no higher than either rim, and sinks at the weather's rate.
- A creature lives on just the spots that suit it. The score, the wishes and the diary count just those homes.
- The most homes that a wish could get is exact.

**These are proved of every change that the server saves,** in src/rules.stet:
- A player moves rocks only within their own stretch, and not during a pause. The diary records the latest 20 moves, and nobody can rewrite it.
- Only a shore's keeper changes its set-up or its code, pauses it, clears it, deletes it or takes someone else off it.
- A shore has at most 40 players, and no two people on it go by the same name.
- Each saved wish, taken alone, can be granted.

**These are proved of the server's calls,** mostly in src/proofs/:
- Every allowed move is accepted unless the shore is paused, and is saved as it was made.
- Someone on a shore who has no stretch can take a free one. The keeper can remove any player, and replace the code.
- Apart from moves, a shore's rocks and diary change only when its keeper clears it, deletes it or agrees to lose them in a save. The page only sends those calls after a yes to a question.
- A copy has its shore's set-up, and no players, rocks or diary. A call about one shore changes no other.
- Joining takes the shore's present code, and an enabled keeper.
- A call about a shore tells an outsider nothing, not even that it exists, and tells only its keeper the code.

A claim about every call covers those that take a shore's id, which are listed by hand. Those about secrets look at one reply at a time, and not at how long it takes.

**These are only tested:**
- All that the page draws and says is only tested, including its questions. So is that a press is carried out just once, whatever the network does.
- It's only tested that a saved shore is the one that its keeper typed, that each kind of weather has the right rate, and that spots are grouped into the right hollows and stretches.
- What else a call does to a shore is compared with a plain model, over random games, across a crash and with people acting at once. Other tests search the routes for leaks.
- Accounts, roles, which names are allowed, which number a name gets, and how codes are drawn and compared are only tested. So are password codes, apart from the check on their maker.
- It's only tested that the ready-made shores can be won, and that earlier releases' data and half-made shores still open.

## Working on it
These two commands run the proofs and the tests, some of which need Chromium or Python. Each takes several minutes the first time.

    stet prove --thorough
    stet test --thorough --scripts

The game is in share/, which both sides run, so start at share/water.stet. The server is in src/, and the page is in site/. NOTES.md has the rules, and AGENTS.md says where things go.

The page uses Stet's look, data_table, dialog, drafts, menus, tabs, toasts, tooltips, relative_time, avatar and icons. It leaves out these parts:
- zoomable, since dragging on the picture moves a rock. A small screen scrolls the shore, or shrinks it to fit.
- sortable, since rocks have no order, and their piles are part of a drawing.
- shortcuts, since every move is an ordinary button that the keyboard reaches.
- undo, since a shore is shared, and any rock can be moved back.
