# Reviews

## 2027-01-09, at 796ebd0

Three bugs, each seen in the built page in Chromium. Points are in the board's units, as in TICKET.md.

### 1. Back can bring back older cuts, and the next cut then erases the newer ones

In one tab, with nothing saved, by mouse at 1280 by 800 or by touch at 390 by 800:

1. Open `?crumb=12`, and cut from -4381, 215 to 4303, -509.
2. Open `?crumb=4821` as a link or from the address bar, so that the page loads anew.
3. Choose The Harvest Loaf in the pantry. Cut from -1462, -3188 to -2105, 25, and from 1500, -3000 to 1000, -400. There are four pieces.
4. Press Back twice, to `?crumb=12`.
5. Cut from 400, 0 to -300, 3000, and reload.

**Right:** four pieces at step 4, with no step for Undo, and all four cuts at step 5. The ticket says that, by Back too, "a crumb comes back with exactly the pieces that I left, or uncut".

**Seen:** step 4 shows the two pieces of step 1, and Undo has a step. After step 5 there are three pieces, and the two cuts of step 3 are gone for good, with no warning.

A milder form: do step 1, Stand up!, do step 2 and press Back. The villagers are still standing, under "Nobody made it home.", though the ticket has them crouching. The browser has to have its back/forward cache on, as Chromium does by default.

### 2. Sliding a cut drops a later one that still parts a piece

On `?crumb=4`, by mouse or by touch, cut from 0, -3400 to 0, 3400, and then across it from -4200, 0 to 4200, 0. There are four pieces. Tap 0, -1200, and drag the middle grip from 0, -50 to 1600, -50.

**Right:** four pieces, with both level cuts meeting the moved one. README.md says that later cuts are remade along their own lines, and that those which "no longer part a piece" are dropped. The right-hand cut's line still parts the right-hand piece: it can be drawn there again, and making the same slide by eight presses of Shift+Right keeps it.

**Seen:** three pieces. The right-hand cut is gone, and sliding back in a new drag doesn't return it. A slide of 1200 keeps it, and one of 1600 to the left loses a cut too. The kitchen does the same on First Bite, with a slide of 2000, and there Undo brings the cut back.

### 3. Coming back from the kitchen can change the crumb in play

Open the page with no `crumb` in its address, and nothing saved. Cut from 1700, -2000 to 900, 2000, and Stand up! to win. Press "Play this one again", and cut from 0, -3400 to 0, 3400. Choose Bake your own in the pantry, and press Back.

**Right:** First Bite, with its cut and its step for Undo. README.md says "A visit to the kitchen leaves the crumb in play just as it was, Undo and all."

**Seen:** Heavy Fruit, uncut.

### For the owner to decide

README.md gives each of these as a rule or a limit. Each was tried, and could hurt a player.

- **The pantry doesn't reopen the crumb that you left for the kitchen.** Cut crumb 12, miss a lift, go to the kitchen, and choose crumb 12 in the pantry. The villagers are still standing, and Undo has its step, though the ticket says otherwise for the pantry. Two cuts that another tab had added meanwhile weren't shown, and Undo then erased them from what's kept.
- **A cut that's taken back still costs another crumb its place.** With 101 to 120 kept, cut crumb 4 and Undo. Now 101 is uncut, though only nineteen are kept. The ticket says that a crumb that's left uncut takes no place.
- **A full browser loses cuts without saying so.** With storage full, a second cut in crumb 5 dropped its first from what's kept as well. Other crumbs kept theirs.
- **One unreadable entry costs every crumb its cuts.** With one crumb's `help` changed to nonsense in storage, another that was intact opened uncut.
- **A hint is free if you look away before cutting.** Press Hint on crumb 4, choose another crumb, and press Back. It's worth three stars again. The README's limits only mention reloading.
- **A nearly exact answer can lose.** On `?crumb=20270117` with no hints on show, the five strokes in hints.tests, each within about two pixels of the answer, give "1 piece was left over." That's Today's crumb on 17 January.

### What else was tried, and held

- **In the page:** double clicks on Bake, Back to cutting, Next crumb and Play this one again, where Clear or Hint then comes under the pointer. Shortcuts with the pantry open, a drag let go off the board, and storage that's blocked. Fifteen odd names, nine odd addresses, and Today's crumb on both sides of the date line. The kitchen on five sideways phones, and the longest name with seven villagers at 390 by 800.
- **Balance:** 65 pieces of seven crumbs, cut at random, were weighed from the picture by a separate program. Every dot was within one unit, and every outline was the same after a reload.
- **The rules, in native code:** 60,000 random strokes, slides and removals on sixteen crumbs. The cuts always came back as the same pieces, and no sampled point was in two pieces or lost. None of 45,000 strokes right across a crumb missed a large piece. There was no panic in those, in 18,000 kitchen changes, or in baking every Today's crumb of 2027.

No other browser was tried, nor a real phone.

## 2027-01-09, second review, at 2965745

One new bug, seen in the built page in Chromium. The code hasn't changed since the review above, so its three bugs are still open. This one looked at strokes that meet earlier cuts, and at keys, screens and size.

### 4. A stroke along an earlier cut, or through a crossing, makes cuts that nobody drew

Each of these starts with nothing saved. They're the same by mouse at 1280 by 800, and by touch at 390 by 800.

- **Tracing a hint twice.** On `?crumb=4`, press Hint, and drag from -2600, -600 to 2600, 1500. There are two pieces, which would win. Make the same drag again, and Stand up!
  - **Right:** the same two pieces, and a win.
  - **Seen:** seven pieces, since five new cuts fan out from the hint, and "5 pieces were left over." They're kept through a reload.
- **Going over a cut, with no hints.** On `?crumb=1`, drag from -4000, -1000 to 4000, 1500, twice.
  - **Right:** two pieces.
  - **Seen:** five. The kitchen's Knife does the same on First Bite.
- **Three strokes through one point, none of them repeated.** On `?crumb=12`, drag from 3810, -918 to -5082, 545, from 2219, 3322 to -3476, -3653, and from -2250, 4011 to 979, -4375.
  - **Right:** six pieces.
  - **Seen:** seven. The last stroke is steep, but it also makes a level cut, from -633, -187 to the rim at -4346, -187.

README.md says that a stroke cuts the pieces that it goes across, that one which would only take off a speck isn't made, and that a cut is slid aside by about three pixels at most. Undo takes the stray cuts back, along with the rest of that stroke.

It doesn't take an exact hand. In the page, 300 cuts in crumb 1 were each gone over with a mouse, with the ends up to two pixels off each way, and 13 gave a cut that ended 20 to 135 pixels from the stroke's line. In native code, 320 of the 675 hints of crumbs 1 to 200 made more cuts when they were traced a second time. A crossing is much rarer, at 5 of 3,600 tries.

### More on bug 2

A later cut can also jump to another piece. On `?crumb=4`, cut from 0, -3400 to 0, 3400, and from 0, 0 to 4200, 0. Tap 0, -1200, and drag the middle grip from 0, -50 to 1600, -50. The level cut leaves the right-hand piece, which it would still part, and crosses the whole of the left-hand one.

### For the owner to decide

Both follow README.md's rules, and could hurt a player.

- **Two hints in one line can't be traced with one stroke.** In the kitchen, cut from 0, -3400 to 0, 3400, and from -4200, 0 to 4200, 0, and Bake. The same two strokes win it. With all three hints on show, the second only cuts the right half, and drawing it again does nothing, in either direction. A stroke over just the left half works, but nothing says so.
- **Trying a hole can cost a cut.** In the kitchen, make those two strokes and one from -2000, 2800 to 2800, -2000, for seven pieces. A large hole at 200, 200 leaves six, with no word of it, and there are still six once the hole is dragged off the crumb.

### What else was tried, and held

- **Keys:** shortcuts straight after loading, after Clear loses the focus, on the dots' switch, as capitals and on a Russian layout. Undo after typing a name, and typing at the start of a full one.
- **The pointer:** a finger that drags a grip off the board, a phone that's turned during a stroke, a scrolled page, and double clicks on a jar that has Clear, Hint or Stand up! beneath it.
- **Leaving and saving:** going to the kitchen in mid-heave, and Back with the shapes open. In a full browser, cutting a new crumb cost no other its cuts, and a win said that it couldn't be saved.
- **Names and screens:** nine names with invisible or broken characters all baked. Nothing overflowed sideways on six screens from 320 by 256 to 1024 by 1366.
- **Size:** 32 strokes made 259 pieces of crumb 12, which came back after a reload. Nothing took much over a second.
- **The oven:** 150 numbers up to 97 million gave the same villagers in the page as in native code. In native code, 3,000 more above 100,000 were won by tracing their hints backward and 100 to one side, and C gave each as many pieces as villagers.
- **Adjusting and baking, in native code:** none of 27,600 small slides and swings of an answer lost a cut. All 923 random drafts whose villagers had room could be baked.

No other browser was tried, nor a real phone.
