# Notes

## Open questions
None.

## Rules that always hold

### Water and creatures
- The sea reaches a hollow only over ground lower than the tide. Rocks count as ground, and ground that's level with the tide keeps the sea out.
- A stranded pool never stands above its lowest rim.
- Water never rises anywhere that the sea can't reach.
- A wall traps water. A pool is full to its rim in the first hour that it's stranded, and from the second it sinks at the weather's rate.
- A creature lives on every spot that's neither too dry nor too wet for it, and on no other. That's where the longest dry spell is from the hours that it needs to the hours that it can bear, both included. Every list, count and wish agrees with that.
- Every saved wish can be granted by some allowed placing of rocks, and no wish that can be is refused as impossible.

### Rocks and players
- Players move rocks only within their own stretch.
- A stretch never has more rocks out than its supply, and a pile is never more than four high.
- A stretch has at most one player, and a player has at most one stretch of a shore.
- Only a shore's players and its keeper tend its stretches.
- A shore has at most 40 players, besides its keeper. Those without a stretch watch.
- No two people on a shore go by the same name, ignoring case and spaces at the ends. That includes its keeper.
- No player moves a rock while the keeper has paused the shore.
- The rocks all go back, or a diary is emptied, only once the keeper has agreed to a question that said so.
- The diary has a shore's latest 20 moves, under the names that their players went by, even if they've left. Nobody can rewrite it, and it's only emptied by its keeper, with every rock back in its bucket.

### Copies
- A new copy plays just as its shore does: the same rocks give the same water, homes, wishes and score.
- A copy and its shore are separate. Making the copy changes nothing on the shore, and playing on, changing or deleting either one never changes the other.
- One press makes one copy at most, even if its reply is lost. A copy that's refused makes nothing.

### Presses
- A keeper's press is carried out once, or they're told that it wasn't or may not have been. It's never taken for an earlier press.

### Who may see and do what
- **A visitor** can create an account, sign in, and play on the practice shore, which saves nothing.
- **A player** joins a shore with its code, takes a free stretch, moves rocks there, and can give it up or leave. They see all of the shores that they've joined, with the other players' names, and nothing of any other shore.
- **A keeper** makes shores, and can copy any that they keep or have joined. Only a shore's own keeper sees or changes its code, changes the shore, its needs or its wishes, pauses it, puts all its rocks back, frees a stretch, removes a player or deletes it. They can tend a stretch too, on the same terms as a player.
- **An admin** is a keeper who also gives roles, disables accounts and replaces forgotten passwords. Only admins see whose username is whose. Being an admin opens nobody else's shore.
- Nobody joins a shore by an old code, or while its keeper is disabled.
- A password code that's been made stays in front of its maker, with its owner's name, until they close it or leave the page. If their session ends, it's hidden until they sign in again.
- A password code changes nothing unless, when it's used, whoever made it is an admin and isn't disabled. Codes from before the app recorded their makers just run out.

## Other rules
- The keeper picks the weather, and a stranded pool sinks by nothing, a quarter, a half or a whole rock's height each hour.
- The sea is on the left. A cliff closes the right-hand end, so no water leaves that way.
- Creatures don't compete. A spot is a home for every creature that it suits, whether it's in a hollow or on an open slope.
- The day repeats, so a pool or a dry spell carries on past midnight.
- A shore has 8 to 48 spots, 1 to 10 creatures and 1 to 8 stretches, which share the spots as evenly as they can. Heights and tides are whole numbers from 0 to 12, and each stretch gets the same 1 to 20 rocks.
- A creature needs no dry hours unless the keeper says so. Needing more than it can bear is refused, at that creature's field.
- A stretch can have one wish, for 1 or more homes there for one of the shore's creatures. It's granted for as long as the creature has that many, whoever's rocks did it, and whether or not anyone tends the stretch.
- A shore thrives when every creature is happy and every wish is granted. The score only speaks of wishes if there are any.
- The form shows the most homes that each wish could get from everyone's rocks. A wish for more is refused, naming the first such stretch and its most. Each wish is judged alone, and nothing checks the homes that creatures want.
- Changing needs or wishes keeps the rocks and the diary. A wish follows its creature through a renaming, and goes when its creature is removed, or when the shore is saved without its stretch. Until that save, putting the number of stretches back brings the wish back.
- A diary entry says whose wishes its move granted or spoiled, as the wishes were then.
- On each spot, the picture draws the stretch's wished-for creature if it lives there, and otherwise the one that can bear the fewest dry hours. Pressing a creature in the score draws only that one, on that person's screen, until they press it again or press another.
- A row of Hollows names everyone who lives anywhere in the hollow, with their spots, and gives its hours from least to most. It's sorted by the least.
- "Add a creature" offers "Starfish", or if the shore has one, the first of "Starfish 2", "Starfish 3" and so on that it doesn't have.
- Rocks belong to the stretch, and stay when its player goes. Players change stretches freely, since a small family needs to: one who gives theirs up can take any that's free.
- Changing a shore's ground or its number of stretches, or lowering the supply below what a stretch has out, puts every rock back and empties the diary. A player whose stretch is gone is left watching.
- A save that would put rocks back, or empty a diary that has entries, asks first and says which. Declining saves nothing, and keeps what was typed. A save that loses neither asks nothing. If the children's moves mean that it would lose more than the question said, nothing is saved, and the keeper is told why.
- "Make a copy" makes the copy and opens it, with no form. Whoever pressed it keeps the copy, which has its own code and the shore's ground, tides, weather, stretches, rocks for each, creatures, needs and wishes as they're saved then. It has no players, rocks out or diary, and isn't paused.
- A copy is making a shore, so a player isn't offered one and is refused one, even on a shore that they still keep.
- A copy's name is its shore's with a number, as in "Mussel Bay (2)", which replaces any that the name ends with. It's the lowest from 2 that makes the name different from every shore that its maker keeps or has joined, compared as people's names are. To fit 40 characters the words are cut short, but never within an accented letter or an emoji. Spaces at the ends of the words are dropped.
- Each press is a new request, carried out on the shore as it is then. That's so even straight after an outage, where a second "Make a copy" or "Save shore" may make a second shore. If the page is reloaded while a new shore's save is on its way, its form asks whether that was saved, and sends nothing more until it's answered.
- A half-made shore stays on its keeper's device, for their account, until they save it or cancel. It may go after six months unopened.
- A new account's name has to have a character that shows, and none that breaks a line or sets the direction of the text after it.
- So do the names of a shore and its creatures, and no two of its creatures have the same name, compared as people's are. The form says which name is wrong. A saved shore that breaks this opens and plays, and has to be put right when its keeper next saves that form. Until then it can't be copied, and the refusal says why.
- A child who joins a shore where someone already goes by their name gets the lowest number from 2 that makes it different, as in "Sam (2)". That's their name everywhere on that shore, until they leave or are removed. Their account and other shores aren't affected. Where the picture cuts a name short, it keeps the number.
- On a shore that was saved before names were numbered, people are numbered in the order that they joined. Its old diary entries stay as they are.
- Only the first finger draws a row or drags a rock.
- The code is enough to join a shore, and doesn't expire. Only the letters A to Z and the digits in a typed code count, in either case.
- Removing a player gives the shore a new code. So does "Make a new code", which asks first, works during a pause and changes nothing else.
- While a shore's keeper is disabled, its code gets just the reply of a code that no shore has. Those already on it play on, and enabling the keeper makes the same code work again.
- Admins choose the keepers, and everyone else who joins is a player. A keeper who is made a player keeps the shores that they have, but can't make more.
- There's no mail, so people sign in with a username. Admins are trusted with password codes, though one could use a code to sign in as its owner.
- Spaces of any kind at the ends of a username are dropped, in joining and in signing in. One that's still refused, as when it's blank or over 64 bytes, is refused at the Username field, with no word of email. Passwords are kept just as they're typed.
- A password code works once, within a week. Making one ends the old password and any earlier code. An admin can only get one while they have a lower role. While its maker isn't an enabled admin, it gets the reply of a wrong code.
- Nobody renames or deletes an account.
- Calls are limited only by Stet's defaults, since the app is for a school's or a family's own network.
