# Reviews

## 2027-01-08, after "Copy a shore for another team" (5846642)

One small bug, which needs an outage at just the wrong moment. Nothing that was saved was lost, and no outsider saw or changed a shore.

### Bug: after an outage, a later Remove, Make a new code or Make a copy isn't done
Each case starts the same way. The keeper's press reaches the server, but the network drops before the reply, and stays down for 45 seconds. The page says "This may or may not have been saved. Please check." The keeper checks, sees that it was done, dismisses the notice and carries on in that tab without reloading.

| The lost press | What happens next | The right answer | What the program did |
|-|-|-|-|
| Remove Ann | Ann gets the new code and joins again. The keeper removes her again, and confirms. | Ann is off the shore, and it has a new code. | Ann stayed on, and the code didn't change. |
| Make a new code | The keeper later asks for another code, and confirms. | The code on the screen stops working. | It stayed, and a stranger then joined by it. |
| Make a copy of Mussel Bay | Bob joins the copy and places a rock. The keeper removes Blenny from Mussel Bay, saves, and presses Make a copy. | A bare "Mussel Bay (3)" with five creatures. | It made nothing, and opened "Mussel Bay (2)", with six creatures, Bob and his rock. |
| Make a copy of Mussel Bay | The keeper deletes the copy, goes back to Mussel Bay and presses Make a copy. | A new "Mussel Bay (2)". | It made nothing, and showed "That shore is gone, or you aren't one of its players." |

NOTES.md says that removing a player and "Make a new code" each give a new code, and that a copy is bare and has its shore's set-up as it's saved then. These are new requests about a shore that has moved on, and not retries. Each time, the page says "That was the same as your earlier try, so it's been saved only once", which a keeper could take for success. One more press removed Ann, or changed the code.

All four were seen in Chromium, against the built server. In a scene they still happen an hour later. To make the outage there, call `set_network(:lost_reply(1))`, press, and then go `:offline` for 45 seconds. Pause building, Put every rock back and Tend all worked after the same outage.

### For the owner to decide
None of these is counted as a bug, and each was seen.
- **The diary can go without a warning.** With two entries and every rock back in its bucket, saving a change to the ground showed no warning and emptied the diary. The form only warns if rocks are out.
- **Decimal commas are read as more spots.** The heights "0,5 1,5 2,5 3,5 4,5 5,5 6,5 7,5" were saved as the 16 heights 0, 5, 1, 5 and so on, though "1.5" is refused. An empty cell, as in "0,1,,3", is skipped. Only the picture shows either.
- **A copy loses a year in brackets.** "Class (2027)" is copied as "Class (2)", as the ticket's rule says.
- **Pressing Make a copy again while the first is slow makes two copies.** A double click makes one.
- **Children can still share a name on the screen.** "Sam", "Sam" with a Cyrillic "а" and "Sam" with a zero-width space all showed as "Sam" on one shore, and so a keeper could remove the wrong one. A child called "Free" looks like a free stretch in the picture.
- **A shore that can't be won is saved with no warning,** such as a 30-spot shore whose creatures each want 48 homes.
- **Wrong shore codes aren't limited.** One child's account tried over 1,000 in two seconds, as README.md warns.

### What else was tried, and held
- Forty random shores of 8 to 48 spots were copied and played in Chromium. Their homes, wishes and a spot's depth matched a separate model that runs the tide hour by hour.
- Copies of 16 odd names, with brackets, emoji, flags, Hebrew, markup and 40 characters. Twenty copies at once got twenty names, and one request sent ten times at once made one copy, even when it was sent again after a kill.
- A visitor, a player who isn't on the shore and a removed colleague, and a password code whose maker was disabled and enabled again.
- Two tabs changing one shore's creatures, needs and wishes. Half-made changes across a reload, a sign-out, a copy and the shore's deletion. Moves with lost replies, and double clicks.
- The largest shore, a list of over 130 shores (1.4 s to show), and a phone's width.

## 2027-01-08, a second look at the same code (30c95cb)

This looked where the review above didn't: small screens, the People screen, signing up, a plain-http network and the data folder. It found two bugs, one of which loses the children's work. Both were seen in Chromium, against the built server. The bug above hasn't been fixed.

### Bug: on a phone or a small tablet, Enter puts every rock back with no warning in sight
**The input.** On Limpet Cove, Ann has three rocks on spot 4 and Bo has one on spot 10. The keeper opens Change the shore on a screen up to 768 pixels wide, changes "Rocks for each" from 3 to 2, and presses Enter in that field.

**The right answer.** The keeper sees "Saving this puts everyone's rocks back in their buckets" before anything is saved. NOTES.md says that every rock goes back only when the keeper asks for that, or saves a change that warned them of it.

**What the program did.** It saved at once, put back all four rocks and emptied the diary, which can't be undone. The warning was at the foot of the form, and had never been on the screen. Nothing said afterwards that the rocks had gone.

| The screen | The field that was changed | How far below the screen's top the warning was | Enter |
|-|-|-|-|
| 390 × 844 | Stretches | 4,154 pixels | cleared the shore |
| 390 × 1024 | Rocks for each | 4,048 pixels | cleared the shore |
| 768 × 1024 | Rocks for each | 2,441 pixels | cleared the shore |
| 768 × 1024 | Heights, from the sea to the cliff | 1,882 pixels | cleared the shore |

At 769 and 1,280 pixels wide the warning stays in sight. These were emulated screens with an Enter key, and no real phone's keyboard was tried.

### Small bug: a password code vanishes when someone else signs up
**The input.** There are 25 accounts, which fill the first page of People. The admin presses "Replace a forgotten password" on the last row, and confirms. While the code is showing, a child signs up with a name that sorts earlier, such as Ben.

**The right answer.** The code stays until the admin closes it. It's shown only once, and the old password has already stopped working.

**What the program did.** Within three seconds the dialog closed by itself, with no notice, as that row moved to page 2. The code wasn't there either. The account's owner can't sign in until the admin makes another. A code for a row that stayed on its page stayed open.

### For the owner to decide
None of these is counted as a bug, and each was seen.
- **A swipe to scroll can redraw the tides.** At a phone's width, an upward swipe that began on the tides' bars didn't scroll, and changed noon's tide from 2 to 12. Only the form's bars, numbers and picture show it.
- **Fewer stretches unseats children without a warning.** With no rocks out, going from six stretches to one left five children watching, and the form said nothing of it.
- **A half-made shore doesn't wait for ever,** though NOTES.md says that it stays until it's saved or canceled. With the browser's clock moved on, it was back after 150 days, and gone with no notice after 200. Stet erases a draft that isn't opened for six months.
- **On plain http, two tabs share one half-made shore.** A second tab on the same ready-made shore took up the first's draft. Renaming and saving it there reset the first tab's form. On localhost each tab kept its own.
- **A new username with a space at either end is refused** with "That isn't a valid name or email address", at the foot of the form. A child can't see what's wrong, and signing in ignores a space at the end.
- **A child can take the admin's username** if the server is first started with no settings. They don't become an admin, but nor is one added, and only the log says so.
- **An admin can open anyone's shore by a password code,** as README.md warns. One did so for a keeper, and read the shore's code. The keeper was just signed out.

### What else was tried, and held
- 28 random runs of up to 22 edits to the keeper's form, on plain http and on localhost, with reloads and Back. The creatures, needs and wishes on the screen matched a separate model at every step, and so did what was saved.
- Huge, fractional and negative numbers in the form, a double click on a creature's bin, and a lost reply to a new shore's Save with a 45-second outage.
- Thirty children joined five shores at once, and made 12,000 moves in 7 seconds. Three kills during play lost no move that had been answered.
- A data file that was cut short or had one bit changed, and a second server on the same folder, were each refused with a reason. A folder reached through a link worked.
- About sixty quick presses of + and − on a slow network. A pause, a freed stretch and Put every rock back in the middle of a drag.
- Back after signing out, another child signing in over an ended session, nine tabs in one window, and sorting the lists of hollows and spots on a shore of 48.
