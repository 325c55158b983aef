# Notes

## Open questions
The brief leaves these open. Each says what the app does until the owner decides otherwise.

- **Does a stranded pool lose water?** If it never did, every pool would suit every creature. So the keeper picks the weather, and pools sink by nothing, a quarter, a half or a whole rock's height each hour.
- **Where is the sea?** On the left. A cliff closes the right-hand end, so no water leaves that way.
- **Do creatures compete?** No. A spot is a home for every creature that can bear its longest dry spell, whether it's in a hollow or on an open slope.
- **Do children have email?** We assume not. People sign in with a username, and the app sends no mail. So an admin hands out the code that replaces a forgotten password, and could use it to sign in as that person and see their shores. The code still works after the admin who made it is disabled. Mailed links would prevent both.
- **Who may be a keeper?** Whoever an admin makes one. Everyone else who joins is a player.
- **Is the code enough to join?** Yes, and it never expires, even if the shore's keeper is disabled. It only changes when a player is removed, so someone who leaves first can keep coming back. The keeper could instead approve each child, or have a button for a new code.
- **May a player change stretches freely?** Yes, so one child can take each free stretch in turn and pull down the walls that were left there. The keeper could hand out the stretches instead.
- **Should one account's calls be limited?** Only by Stet's defaults, and anyone can make an account. One can try over 4,000 codes a second, of the 7.6 million million that there are, which adds nearly 1 MB a second to the log. That suits a school's own network. On the internet, limit the calls in src/routes.stet, or let only invited children join.
- **May two children have the same name?** Yes, and their keeper can't then tell them apart. Nobody can change a name or delete an account.

## Rules that always hold

### Water and creatures
- The sea reaches a hollow only over ground lower than the tide. Rocks count as ground, and ground that's level with the tide keeps the sea out.
- A stranded pool never stands above its lowest rim.
- Water never rises anywhere that the sea can't reach.
- A wall traps water. A pool is full to its rim in the first hour that it's stranded, and from the second it sinks at the weather's rate.
- No creature lives where it would be dry for longer than it can bear, and each lives everywhere else.

### Rocks and players
- Players move rocks only within their own stretch.
- A stretch never has more rocks out than its supply, and a pile is never more than four high.
- A stretch has at most one player, and a player has at most one stretch of a shore.
- Only a shore's players and its keeper tend its stretches.
- A shore has at most 40 players, besides its keeper. Those without a stretch watch.
- No player moves a rock while the keeper has paused the shore.
- Every rock goes back only when the keeper asks for that, or saves a change that warned them of it.
- The diary has a shore's latest 20 moves, with the names of whoever made them, even if they've left. Nobody can rewrite it, and it's only emptied when the keeper puts every rock back.

### Who may see and do what
- **A visitor** can create an account, sign in, and play on the practice shore, which saves nothing.
- **A player** joins a shore with its code, takes a free stretch, moves rocks there, and can give it up or leave. They see all of the shores that they've joined, with the other players' names, and nothing of any other shore.
- **A keeper** makes shores. Only a shore's own keeper sees its code, changes or pauses it, puts all its rocks back, frees a stretch, removes a player or deletes it. They can tend a stretch too, on the same terms as a player.
- **An admin** is a keeper who also gives roles, disables accounts and replaces forgotten passwords. Only admins see whose username is whose. Being an admin opens nobody else's shore.

## Other rules
- The day repeats, so a pool or a dry spell carries on past midnight.
- A shore has 8 to 48 spots, 1 to 10 creatures and 1 to 8 stretches, which share the spots as evenly as they can. Heights and tides are whole numbers from 0 to 12, and each stretch gets the same 1 to 20 rocks.
- Nothing checks that the homes that a keeper asks for can all be found.
- The picture shows only the creature on each spot that needs water the most. The list of hollows describes each by its deepest spot.
- Rocks belong to the stretch, and stay when its player goes. A player who gives one up can take any that's free.
- Changing a shore's ground or its number of stretches, or lowering the supply below what a stretch has out, puts every rock back and empties the diary. A player whose stretch is gone is left watching.
- A half-made shore stays on its keeper's device, for their account, until they save it or cancel.
- A new account's name has to have a character that shows, and none that breaks a line or sets the direction of the text after it.
- Only the first finger draws a row or drags a rock.
- Removing a player gives the shore a new code. Only the letters A to Z and the digits in a typed code count, in either case.
- A keeper who is made a player keeps the shores that they have, but can't make more.
- A password code works once, within a week. Making one ends the old password and any earlier code. An admin can only get one while they have a lower role.
