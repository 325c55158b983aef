# Reviews

## 2027-01-08, after "Copy a shore for another team" (5846642)

One small bug, which needs an outage at just the wrong moment. Nothing that was saved was lost, and no outsider saw or changed a shore.

### Bug: after an outage, a later Remove, Make a new code or Make a copy isn't done
Each case starts the same way. The keeper's press reaches the server, but the network drops before the reply, and stays down for 45 seconds. The page says "This may or may not have been saved. Please check." The keeper checks, sees that it was done, dismisses the notice and carries on in that tab without reloading.

| The lost press | What happens next | The right answer | What the program did |
|-|-|-|-|
| Remove Ann | Ann gets the new code and joins again. The keeper removes her again, and confirms. | Ann is off the shore, and it has a new code. | Ann stayed on, and the code didn't change. |
| Make a new code | The keeper later asks for another code, and confirms. | The code on the screen stops working. | It stayed, and a stranger then joined by it. |
| Make a copy of Mussel Bay | Bob joins the copy and places a rock. The keeper removes Blenny from Mussel Bay, saves, and presses Make a copy. | A bare "Mussel Bay (3)" with five creatures. | It made nothing, and opened "Mussel Bay (2)", with six creatures, Bob and his rock. |
| Make a copy of Mussel Bay | The keeper deletes the copy, goes back to Mussel Bay and presses Make a copy. | A new "Mussel Bay (2)". | It made nothing, and showed "That shore is gone, or you aren't one of its players." |

NOTES.md says that removing a player and "Make a new code" each give a new code, and that a copy is bare and has its shore's set-up as it's saved then. These are new requests about a shore that has moved on, and not retries. Each time, the page says "That was the same as your earlier try, so it's been saved only once", which a keeper could take for success. One more press removed Ann, or changed the code.

All four were seen in Chromium, against the built server. In a scene they still happen an hour later. To make the outage there, call `set_network(:lost_reply(1))`, press, and then go `:offline` for 45 seconds. Pause building, Put every rock back and Tend all worked after the same outage.

### For the owner to decide
None of these is counted as a bug, and each was seen.
- **The diary can go without a warning.** With two entries and every rock back in its bucket, saving a change to the ground showed no warning and emptied the diary. The form only warns if rocks are out.
- **Decimal commas are read as more spots.** The heights "0,5 1,5 2,5 3,5 4,5 5,5 6,5 7,5" were saved as the 16 heights 0, 5, 1, 5 and so on, though "1.5" is refused. An empty cell, as in "0,1,,3", is skipped. Only the picture shows either.
- **A copy loses a year in brackets.** "Class (2027)" is copied as "Class (2)", as the ticket's rule says.
- **Pressing Make a copy again while the first is slow makes two copies.** A double click makes one.
- **Children can still share a name on the screen.** "Sam", "Sam" with a Cyrillic "а" and "Sam" with a zero-width space all showed as "Sam" on one shore, and so a keeper could remove the wrong one. A child called "Free" looks like a free stretch in the picture.
- **A shore that can't be won is saved with no warning,** such as a 30-spot shore whose creatures each want 48 homes.
- **Wrong shore codes aren't limited.** One child's account tried over 1,000 in two seconds, as README.md warns.

### What else was tried, and held
- Forty random shores of 8 to 48 spots were copied and played in Chromium. Their homes, wishes and a spot's depth matched a separate model that runs the tide hour by hour.
- Copies of 16 odd names, with brackets, emoji, flags, Hebrew, markup and 40 characters. Twenty copies at once got twenty names, and one request sent ten times at once made one copy, even when it was sent again after a kill.
- A visitor, a player who isn't on the shore and a removed colleague, and a password code whose maker was disabled and enabled again.
- Two tabs changing one shore's creatures, needs and wishes. Half-made changes across a reload, a sign-out, a copy and the shore's deletion. Moves with lost replies, and double clicks.
- The largest shore, a list of over 130 shores (1.4 s to show), and a phone's width.
