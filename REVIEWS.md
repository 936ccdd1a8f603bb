# Reviews

## 2027-01-09, at 796ebd0

Three bugs, each seen in the built page in Chromium. Points are in the board's units, as in TICKET.md.

### 1. Back can bring back older cuts, and the next cut then erases the newer ones

In one tab, with nothing saved, by mouse at 1280 by 800 or by touch at 390 by 800:

1. Open `?crumb=12`, and cut from -4381, 215 to 4303, -509.
2. Open `?crumb=4821` as a link or from the address bar, so that the page loads anew.
3. Choose The Harvest Loaf in the pantry. Cut from -1462, -3188 to -2105, 25, and from 1500, -3000 to 1000, -400. There are four pieces.
4. Press Back twice, to `?crumb=12`.
5. Cut from 400, 0 to -300, 3000, and reload.

**Right:** four pieces at step 4, with no step for Undo, and all four cuts at step 5. The ticket says that, by Back too, "a crumb comes back with exactly the pieces that I left, or uncut".

**Seen:** step 4 shows the two pieces of step 1, and Undo has a step. After step 5 there are three pieces, and the two cuts of step 3 are gone for good, with no warning.

A milder form: do step 1, Stand up!, do step 2 and press Back. The villagers are still standing, under "Nobody made it home.", though the ticket has them crouching. The browser has to have its back/forward cache on, as Chromium does by default.

### 2. Sliding a cut drops a later one that still parts a piece

On `?crumb=4`, by mouse or by touch, cut from 0, -3400 to 0, 3400, and then across it from -4200, 0 to 4200, 0. There are four pieces. Tap 0, -1200, and drag the middle grip from 0, -50 to 1600, -50.

**Right:** four pieces, with both level cuts meeting the moved one. README.md says that later cuts are remade along their own lines, and that those which "no longer part a piece" are dropped. The right-hand cut's line still parts the right-hand piece: it can be drawn there again, and making the same slide by eight presses of Shift+Right keeps it.

**Seen:** three pieces. The right-hand cut is gone, and sliding back in a new drag doesn't return it. A slide of 1200 keeps it, and one of 1600 to the left loses a cut too. The kitchen does the same on First Bite, with a slide of 2000, and there Undo brings the cut back.

### 3. Coming back from the kitchen can change the crumb in play

Open the page with no `crumb` in its address, and nothing saved. Cut from 1700, -2000 to 900, 2000, and Stand up! to win. Press "Play this one again", and cut from 0, -3400 to 0, 3400. Choose Bake your own in the pantry, and press Back.

**Right:** First Bite, with its cut and its step for Undo. README.md says "A visit to the kitchen leaves the crumb in play just as it was, Undo and all."

**Seen:** Heavy Fruit, uncut.

### For the owner to decide

README.md gives each of these as a rule or a limit. Each was tried, and could hurt a player.

- **The pantry doesn't reopen the crumb that you left for the kitchen.** Cut crumb 12, miss a lift, go to the kitchen, and choose crumb 12 in the pantry. The villagers are still standing, and Undo has its step, though the ticket says otherwise for the pantry. Two cuts that another tab had added meanwhile weren't shown, and Undo then erased them from what's kept.
- **A cut that's taken back still costs another crumb its place.** With 101 to 120 kept, cut crumb 4 and Undo. Now 101 is uncut, though only nineteen are kept. The ticket says that a crumb that's left uncut takes no place.
- **A full browser loses cuts without saying so.** With storage full, a second cut in crumb 5 dropped its first from what's kept as well. Other crumbs kept theirs.
- **One unreadable entry costs every crumb its cuts.** With one crumb's `help` changed to nonsense in storage, another that was intact opened uncut.
- **A hint is free if you look away before cutting.** Press Hint on crumb 4, choose another crumb, and press Back. It's worth three stars again. The README's limits only mention reloading.
- **A nearly exact answer can lose.** On `?crumb=20270117` with no hints on show, the five strokes in hints.tests, each within about two pixels of the answer, give "1 piece was left over." That's Today's crumb on 17 January.

### What else was tried, and held

- **In the page:** double clicks on Bake, Back to cutting, Next crumb and Play this one again, where Clear or Hint then comes under the pointer. Shortcuts with the pantry open, a drag let go off the board, and storage that's blocked. Fifteen odd names, nine odd addresses, and Today's crumb on both sides of the date line. The kitchen on five sideways phones, and the longest name with seven villagers at 390 by 800.
- **Balance:** 65 pieces of seven crumbs, cut at random, were weighed from the picture by a separate program. Every dot was within one unit, and every outline was the same after a reload.
- **The rules, in native code:** 60,000 random strokes, slides and removals on sixteen crumbs. The cuts always came back as the same pieces, and no sampled point was in two pieces or lost. None of 45,000 strokes right across a crumb missed a large piece. There was no panic in those, in 18,000 kitchen changes, or in baking every Today's crumb of 2027.

No other browser was tried, nor a real phone.
