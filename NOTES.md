# Notes

## Open questions
None.

## Rules that always hold

### Water and creatures
- The sea reaches a hollow only over ground lower than the tide, and water never rises anywhere else. Rocks count as ground, and ground that's level with the tide keeps the sea out.
- A stranded pool never stands above its lowest rim. It's full to that rim in its first hour, and from the second it sinks at the weather's rate.
- A creature lives on every spot whose longest dry spell is from the hours that it needs to the hours that it can bear, both included, and on no other. Every list, count and wish agrees with that.
- Every saved wish can be granted by some allowed placing of rocks, and no wish that can be is refused as impossible.

### Playing
- Players move rocks only within their own stretch, and not while the keeper has paused the shore.
- A stretch never has more rocks out than its supply, and a pile is never more than four high.
- Only a shore's players and its keeper tend its stretches. A stretch has at most one of them, and each has at most one stretch.
- A shore has at most 40 players, besides its keeper. Those without a stretch watch.
- No two people on a shore go by the same name, including its keeper. A child whose name is taken there gets the lowest number from 2 that makes it different, as in "Sam (2)". That's their name everywhere on that shore, and only there, until they leave or are removed. On a shore from before there were numbers, people are numbered in the order that they joined.
- The diary has a shore's latest 20 moves, under the names that their players went by then, even if they've left. Nobody can rewrite it, and it's only emptied with every rock back in its bucket.

### Keeping
- The rocks all go back, or a diary that has entries is emptied, only once the keeper has agreed to a question that said which. A save does both just when it changes the ground or the number of stretches, or lowers the supply below what a stretch has out. A save that loses nothing asks nothing, and declining saves nothing and keeps what was typed. If the children's moves mean that a save would lose more than was agreed, nothing is saved, and the keeper is told why.
- A copy has its shore's whole set-up as it's saved then, so the same rocks give the same water, homes, wishes and score. It has its own code, and no players, rocks out, diary or pause. Making it changes nothing on the shore, nothing done to either one changes the other, and a copy that's refused makes nothing.
- A press is carried out once, even if its reply is lost, or the person is told that it wasn't or may not have been. It's never taken for an earlier press.

### Who may see and do what
- **A visitor** can create an account, which makes them a player, sign in, and play on the practice shore, which saves nothing.
- **A player** joins a shore with its code, takes any free stretch, moves rocks there, and can give it up or leave. They see all of the shores that they've joined, with the other players' names, and nothing of any other shore.
- **A keeper** makes shores, and can copy any that they keep or have joined. Only a shore's own keeper sees or changes its code, changes its set-up, pauses it, puts all its rocks back, frees a stretch, removes a player or deletes it. They can tend a stretch too, on the same terms as a player. One who is made a player keeps their shores, but isn't offered a new one or a copy, and is refused both.
- **An admin** is a keeper who also gives roles, disables accounts and replaces forgotten passwords. Only admins see whose username is whose. Being an admin opens nobody else's shore.
- A shore's code is enough to join it, and works until it's replaced, and never after. While the keeper is disabled, it gets just the reply of a code that no shore has, though those already on the shore play on.
- A password code works once, within a week, and only while its maker is an enabled admin. Otherwise it gets a wrong code's reply, and changes nothing. One from before makers were recorded just runs out. Making one ends the old password and any earlier code, and an admin can only get one while they have a lower role. It stays in front of its maker, with its owner's name, until they close it or leave the page. If their session ends, it's hidden until they sign in again, and whoever else signs in there never sees it.

## Other rules

### The shore
- The sea is on the left. A cliff closes the right-hand end, so no water leaves that way.
- The day repeats, so a pool or a dry spell carries on past midnight.
- The keeper picks the weather, and a stranded pool sinks by nothing, a quarter, a half or a whole rock's height each hour.
- A shore has 8 to 48 spots, 1 to 10 creatures and 1 to 8 stretches, which share the spots as evenly as they can. Heights and tides are whole numbers from 0 to 12, and each stretch gets the same 1 to 20 rocks.
- Rocks belong to the stretch, and stay when its player goes. A player whose stretch is gone is left watching.
- Creatures don't compete. A spot is a home for every creature that it suits, whether it's in a hollow or on an open slope.
- A creature needs no dry hours unless the keeper says so. Needing more than it can bear is refused, at that creature's field.

### Wishes
- A stretch can have one wish, for 1 or more homes there for one of the shore's creatures. It's granted for as long as the creature has that many, whoever's rocks did it, and whether or not anyone tends the stretch.
- The form shows the most homes that each wish could get from everyone's rocks. A wish for more is refused, naming the first such stretch and its most.
- A wish follows its creature through a renaming, and goes when its creature is removed, or when the shore is saved without its stretch. Until that save, putting the number of stretches back brings the wish back.
- The score only speaks of wishes if there are any. A diary entry says whose wishes its move granted or spoiled, as the wishes were then.

### Names and codes
- Names are compared without their case or the spaces at their ends, and an accented letter is the same whether it's typed as one character or two. Any other difference counts, such as a Cyrillic "а" in "Sam", a zero-width character, or two spaces in "Mary Jo".
- The name of a new account, a shore or a creature has to have a character that shows, and none that breaks a line or sets the direction of the text after it. No two of a shore's creatures have the same name. The form says which name is wrong. An old shore that breaks this opens and plays, but can't be saved or copied until it's put right, and the refusal says why.
- A copy's name is its shore's with a number in brackets, which replaces any that the name ends with. It's the lowest from 2 that makes the name different from every shore that its maker keeps or has joined. The words lose the spaces at their ends, and are cut short to fit 40 characters, but never within an accented letter or an emoji.
- "Add a creature" offers "Starfish", or if the shore has one, the first of "Starfish 2", "Starfish 3" and so on that it doesn't have.
- Spaces of any kind at the ends of a username are dropped, in joining and in signing in, but a password keeps its own. A username that's blank, over 64 bytes or otherwise refused is refused at its field, with no word of email.
- Nobody renames or deletes an account.
- Only the letters A to Z and the digits in a typed shore code count, in either case.
- Removing a player gives the shore a new code. So does "Make a new code", which asks first, works during a pause and changes nothing else.

### The page
- On each spot, the picture draws the stretch's wished-for creature if it lives there, and otherwise the one that can bear the fewest dry hours. Pressing a creature in the score draws only that one, on that person's screen, until they press it again or press another.
- Where the picture cuts a player's name short, it keeps their number.
- A row of Hollows names everyone who lives anywhere in the hollow, with their spots, and gives its hours from least to most. It's sorted by the least.
- Only the first finger draws a row or drags a rock.
- A half-made shore stays on its keeper's device, for their account, until they save it or cancel. It may go after six months unopened. If the page is reloaded while a new shore's save is on its way, its form asks whether that was saved, and sends nothing more until it's answered.
