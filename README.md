# A Crumb for Every Bearer

A puzzle in a web page. Some tiny villagers have crawled under an enormous crumb, and can't shift their feet. Cut it so that each has one piece that balances on their head. When they stand up, the good pieces are carried home and the bad ones tip off toward their heavy side.

It's HTML and SVG, written in Stet. Stet's pages are experimental, and this one has only been tried in Chromium.

    stet run --watch                  # serves it at http://127.0.0.1:8080
    stet prove --thorough             # proves the claims
    stet test --thorough --scripts    # runs the tests, some of them in Chromium
    stet release                      # writes the site to site/dist

## How to play

- **Drag** across the crumb to cut it. Cuts are straight, and can stop at an earlier cut.
- **Click or tap a cut** to pick it, and then **drag its grips** to swing it or slide it. Slide it off the crumb to take it back.
- **Stand up!** shows whether the pieces balance. After a miss, dots stay where the balance points were, and you can try again as often as you like.
- **By keyboard,** C cuts between villagers who share a piece, Tab reaches every cut's grips, the arrow keys move them, and S stands up. The page lists the rest.

There are twelve handmade crumbs. After those, an oven bakes one for any number up to 99,999,999, such as today's date, and `?crumb=4821` shares it. **Bake your own,** in the pantry, opens a kitchen where you can set a puzzle and send its link to a friend.

## The rules

1. Every piece must have exactly one bearer under it, and no crumb may be left over.
2. A piece's balance point comes from its real outline, raisins and holes, and must be over its bearer's head.
3. The bearers are placed from a known set of cuts, so every level can be solved.

The brief leaves these to the page:

- A raisin weighs eight times as much as bread, and a hole weighs nothing. A cut through a raisin gives each piece its share.
- A head is the round hood that's drawn, and its edge counts. A bearer is under the piece that covers the middle of their head.
- A stroke cuts each piece that it goes more than halfway across, or else the one that it goes furthest into. The cut always reaches that piece's edges. One that would only take off a speck isn't made.
- **Every cut that a stroke makes lies along that stroke,** or the hint that it follows, to within about three pixels. Where a stroke only goes over a cut, keeping within about four pixels of it, it cuts nothing. The exception is a piece with a thin neck against that cut, which a stroke parts if it stops right at the neck, as a hint may. A stroke that cuts nothing is no step for Undo.
- **A stroke that follows a hint on show is made as that hint,** just as if it had been drawn exactly from start to end, and it's shown that way during the drag. It follows a hint if both of its ends are within a grip's reach of the hint's endless line, and it runs beside more than half of the hint, in either direction. Of several, it follows the one whose line is nearest to its farther end, and the earlier on a tie. Hidden hints draw nothing toward them, and grips, the arrow keys and C are never drawn toward any.
- A piece is all in one part. A cut that would graze a hole or an edge, and so pinch a piece in two, is slid aside by up to about three pixels. If that doesn't help, it isn't made.
- **A drag moves a cut only if that cut was picked first.** Only the picked cut shows grips, and every other drag draws, wherever it begins.
- A click or tap picks the nearest cut within a grip's reach, or the earlier on a tie, and one elsewhere on the board picks none. A drag that comes back to where it began isn't a tap, and nor is one that follows a hint, however short that is. Giving a grip the focus picks its cut too. Picking changes no cut, costs no star, and is no step for Undo.
- A cut stays picked while it exists, even through a missed lift. Drawing, Hint, Undo, Redo, Clear and changing crumb leave none picked, and so does a stroke that's abandoned. A grip that's hidden lets go of the focus, and of any drag, and Tab then starts from the first cut.
- Moving or removing a cut leaves the earlier ones alone. It remakes the later ones, each along its own line, and drops any that no longer part a piece.
- **A later cut that ended on the moved one stays on its own side, and goes on meeting it,** however far it's slid or swung. That includes one that ended at a hole which the moved cut opened. Its own side is that side's half of the piece which the moved cut now parts. If the rim, or a third cut in that half, has come between them, it stays where it was and stops there. If its line parts nothing in that half, it's remade like any other, so it may change sides or be dropped.
- Undo goes back up to 100 steps, and a held arrow key is one step. That step never includes an earlier key's move, even if the key went down with Ctrl, Alt or Meta, or while the cut couldn't be moved. Giving a grip the focus begins a new step.
- A double click on the main button takes one step, and a drag only answers to the pointer that began it.
- A win is worth three stars, or two if the balance dots were turned on, or one after a hint. The first three crumbs show their dots for free. Help is forgotten only when a crumb is started afresh, which is whenever it opens uncut.
- The same number always gives the same crumb. If levels/links.tests fails, links that people have shared have changed. Mending two bugs did change a few: of the first 99,999, crumb 49473 was replaced, since its hints didn't win, and the villagers moved by more than a pixel in 8499 and 95581, since a known piece was pinched in two.
- **A link that names no crumb says so.** If the address has a `crumb` that names none, such as an empty one or `?crumb=4821.` with its full stop, the first unsolved crumb opens, with a sentence at the foot of the board. That goes at the first cut or change of crumb, and only comes back if the broken link is opened again, as by Back.
- **With no crumb in the address, the first unsolved one opens,** and so it does on a reload. Back and Forward return to the crumb that was left there, whatever has been won since. The same goes for a broken link's stand-in.
- On any uncut crumb but the first, which shows how, the message box adds "Drag across the crumb to cut it."
- Every button fits within the panel's width. On a small phone that's held sideways, Undo, Redo and Clear drop their icons to do so.
- The browser keeps the best stars for each crumb, the Homemade shelf, whether sound is on, and the cuts in unfinished crumbs.

## The rules for keeping cuts

- **A crumb that was left unfinished opens with exactly the pieces that it had, or else uncut.** That goes for a reload, the pantry, a link, Back, Forward and Next crumb. One crumb's cuts never turn up in another, even a homemade one that differs only in its name.
- Cuts are kept as soon as they change, but not during a drag. They come back in their order, and can be adjusted as before. None is picked, Undo and Redo have no steps, the villagers are crouching, and a missed lift's marks are gone.
- **Cuts come back with what their help has cost,** or tracing the hints and reloading would win three stars. The hints and the dots are put away, and showing them again costs no more. To try for three stars, Clear the crumb and reload, or win it and play it again.
- A win forgets that crumb's cuts as the villagers stand up, and so does baking it. Bake and "Play this one again" always open it uncut.
- They're kept for the twenty crumbs whose cuts changed most recently. Looking, picking, a missed lift and help aren't changes. A crumb that's left uncut takes no place, though one that it has already pushed out doesn't return.
- **Back never shows older cuts than the latest that are kept.** Back and Forward open a crumb as a reload does, even if the browser had kept the page in its back/forward cache.
- With one crumb in two tabs, the latest change is what's kept, and neither board changes.
- A visit to the kitchen leaves the crumb in play just as it was, Undo and all. But if another tab has kept different cuts for it, or had more help with them, then Back or Forward from the kitchen opens it with those. It's opened again too if the page was left from the kitchen.
- If what was kept can't be used, the crumb opens uncut, with no complaint. So it does if the browser refused to keep the latest change.

## The kitchen's rules

- A draft has one of the twelve handmade shapes, with its dough, and starts on First Bite. Choosing another empties it of fillings and cuts. The draft lasts until the page is reloaded, even after baking. The kitchen's address is `?kitchen`, so Back leaves it, and comes back to it after baking.
- **The Knife** cuts, picks and adjusts as in play, but refuses the whole of a stroke that would make over seven pieces. C cuts the largest piece in two.
- **With Raisin, Small hole or Large hole,** a tap adds that filling, up to twelve in all. A drag moves any filling, or removes it if its middle ends outside the rim. The cuts are then remade along their own lines, and any that no longer parts a piece is dropped.
- Raisins lie level, and holes are round, of radius 450 or 750. Fillings stay at least 120 from the rim and each other, counting a raisin as a circle of radius 370. A change that would break that isn't made, and the kitchen says why. A tap on a filling, or off the crumb, is refused in the same way.
- On a phone that's held sideways, the board, the tools, the message and Bake are in view together. On a screen that's shorter than 390 pixels, Bake stays at the foot and the rest scrolls.
- The grips of a picked cut answer to any tool, though only the Knife picks by a tap. Choosing a tool leaves none picked.
- By keyboard, the button after the tools adds a filling somewhere with room, and gives it the focus. Tab reaches each filling, the arrow keys move it, and Delete removes it.
- A villager stands at each piece's balance point. During a drag, the pieces and the villagers are those that letting go would leave.
- Each change of shape, filling or cut is one step for Undo, and so is a held arrow key. It goes back up to 100 steps, as in play. The name and the tool aren't steps. Clear removes only cuts.
- The name is plain text of up to 40 code points. Anything past the fortieth is cut off, spaces at its ends are dropped, and a blank one means "A Homemade Crumb".
- **Bake needs a fair puzzle,** and until then the kitchen gives the first reason that applies. There have to be two pieces. Each head's middle has to be on its own piece, 300 from every edge and 570 from every raisin's middle. And it has to pass every other check that levels get, with no hint that would be taken for another.
- A homemade crumb plays as crumb 4 does, with the baker's cuts as its hints. Next crumb opens the first unsolved numbered one.
- **Its link carries the whole crumb,** in at most 500 letters, digits, hyphens and underscores. One that's cut short, has a character changed or describes anything that the kitchen wouldn't bake names no crumb. It's never read as a number. As with any broken link, if the stand-in is one of the oven's, the address then names that. If the pinned link in levels/homemade.tests fails, links that people have shared have changed. One rare kind has. A link no longer opens if one of its hints only goes over an earlier cut, and tracing it would cut well past its own ends, since such a stroke now cuts nothing. That takes a cut made within four pixels of another, beside a neck as thin as that.
- The Homemade shelf has the last twelve different links that were opened in this browser, latest first. Stars belong to the link, so the same cuts under another name start with none. They outlast the shelf, and don't count toward the 36.

## Limits

- **Someone who decodes a homemade link can read its answer.** The link has to carry the cuts, since they place the villagers and are the hints. It isn't encrypted.
- A new stroke can't begin on the picked cut's grips, which reach at least 12 pixels for a mouse and 18 for a finger. Tap elsewhere first.
- A grip or a filling follows the smallest movement, so a tap that slips on one moves it by that much.
- Two hints in one line, as in a homemade cross, need a stroke each while they're on show.
- Reloading an uncut crumb starts it afresh, so someone who remembers a hint can then win three stars. Leaving it for another crumb or page forgets its help in just the same way.
- Kept cuts that can't be read may cost every crumb its cuts, and not just their own.
- A browser that's killed can lose its last minute of saves, and a crumb then has the cuts from before that.
- If the browser refuses even to forget one crumb's cuts, every crumb's are dropped, so that none come back out of date.
- A piece's neck has no least width. Any width holds, even one that's too thin to see.
- The oven keeps a crumb whose hint passes very close to a hole. In about one crumb in 200, a cut that's two pixels from there can lose, if it grazes the hole without following a hint on show.

## What's proved

These hold for every crumb and every set of cuts, unless the code crashes or never finishes. They share two gaps:

- **The proofs cover the rules, and not the page around them.** It's only tested that the page turns the pointer and the keys into the right moves, draws the result, saves it, and opens the right crumb with its latest cuts.
- **Measuring is only tested.** Where a rule says "nearest", "within reach", "room" or "distance", the proof trusts the code that measures it.

### Balance and winning

- **Cutting never loses or invents crumb.** At every point, the pieces add up to just what the whole crumb had there. Each outline stays closed, and each cut makes exactly one more piece.
- **A piece balances at its balance point,** to well under a pixel, going by its rim, its holes and its share of each raisin. Finding that share is only tested.
- **The crumb that counts as over a bearer is the same crumb that's weighed.** The proof leaves out points that lie exactly on the lines that the weighing uses.
- **A piece is carried exactly when** one bearer is under it and its balance point is over their head. It's called left over exactly when nobody is under it, and shared exactly when several are.
- **A lift is a win exactly when every piece is carried and every bearer is under exactly one piece.** Then all of the crumb goes home.
- **The pieces that are judged are those of the crumb in play,** which is the one that its number or its link names.

### Cutting and hints

These are proved for play. That the kitchen's Knife picks and adjusts in the same way is only tested.

- **A drag never moves or removes a cut, unless it holds a grip of the picked one.** A press only takes hold of such a grip, and only within reach.
- **Moving or removing a cut leaves the earlier ones alone,** by pointer or by key. What becomes of the later ones is only tested.
- **A drag makes the cuts that it previews.**
- **A tap picks the nearest cut within reach,** or the earlier on a tie, and picking changes nothing else. Drawing, Hint, Undo, Redo, Clear and Delete leave none picked.
- **A stroke is made as a hint exactly when it follows one that's been paid for.** Any other is made as it's drawn.
- **Following the hints wins.** That's on an uncut crumb with all of them on show, in order, with one stroke apiece. Drawing each exactly from end to end wins too, on show or not, unless a stroke is taken for a different hint that's on show. Both rest on the check of each level, below.

### Stars

- **Stars are saved only for a win,** and only for that crumb.
- **A win is worth just what its help allows.** A hint leaves one star, dots leave at most two except in the first three crumbs, and nothing else costs any. No star comes back while the crumb stays open.
- **A win never lowers a crumb's best,** or changes another crumb's.
- **Only stars, kept cuts, the Homemade shelf and the sound switch write to the browser's storage.**

### Kept cuts

- **A crumb only opens with cuts that were kept under its own number or link.** No two crumbs share one of those, and keeping one crumb's cuts gives none to another.
- **Cuts come back worth the stars that were kept with them,** and none is picked. Help that's had later is charged to those same cuts, and to no others.
- **Keeping a crumb's cuts puts it first,** and keeps the latest nineteen others in their order. Clearing or forgetting a crumb frees its place, and pushes out no other. That a win and Bake forget a crumb's cuts is only tested.

### The kitchen and its links

- **A draft never has over seven pieces or twelve fillings, and its fillings keep their distance.** A change of fillings is refused exactly when it would break that.
- **A change that's refused changes nothing,** and is no step for Undo.
- **A drag leaves the cuts and fillings that it previews,** and Clear keeps the shape and the fillings.
- **The villagers stand at their pieces' balance points,** and nothing bakes unless there are two or more, each with room to stand. That a fair draft does bake is only tested.
- **A homemade link never opens once it's cut short, or has one character changed** to another letter, digit or ASCII sign. Nor is it then read as a number.
- **A link is at most 500 letters, digits, hyphens and underscores.** That the largest crumb fits in one is only tested.
- **Shelving a link puts it first,** and keeps the latest eleven others in their order.

## What's checked as it runs

The code checks each of these every time, and the proof is that the rules can't skip the check. The two gaps above apply here too.

- **Every level can be solved.** As each is made, its hints are drawn as a player's strokes, in order and exactly from end to end, and have to win.
- **Every homemade crumb that opens is won by following its hints, whoever wrote the link.** It gets the same check, and none of its hints may be taken for another. It also has to have one to six cuts, and up to twelve fillings that keep their distance.
- **A link opens the crumb that was baked.** Bake reads its own link back, as a friend's browser would, and has to find the draft's shape, fillings, cuts and name, with each villager just where the kitchen has them.
- **Kept cuts give exactly the pieces that were kept, or else the crumb opens uncut.** Every cut has to be remade as it was, and a 32-bit checksum of the pieces' corners has to match. That these are the pieces that you last left is only tested.
- **Every cut that a stroke makes lies along it,** or along the hint that it follows, in play and in the kitchen. Both ends are within 36 units of its line, which is three or four pixels, and some of the cut is beside it.
- **No cut leaves a piece whose rim or holes cross or touch.**
- **Undo and Redo never bring back another crumb's cuts.**

## What's only tested

- **A raisin's share of a piece.** Generated pieces are compared with a model that weighs a row at a time, and has an inside test of its own. There are also sums done by hand, a model that weighs grains, and a weighing of the shapes that the page draws.
- **The rest of the geometry:** that a stroke does cut what it crosses, that going over a cut changes nothing, that a moved cut lands where it's put, that each hole stays with the piece around it, and that pieces don't overlap. A cut ends at a corner of the outline, so its ends can bend by about four pixels.
- **That a later cut keeps its side of a moved one,** and goes on meeting it. Generated boards are slid and swung, and the piece on each cut's own side is found by sampling.
- **That C parts villagers.** It checks each cut before making it. That it finds one is tested on generated boards.
- **That levels do get made, and can be won by hand.** Every handmade crumb is won with a shaky copy of its cuts, and in a browser by tracing its hints, with a mouse and with a finger. Ten of the oven's are traced there too, and eight are followed with a shaky hand. A few hundred of the oven's are made, and solved with strokes in either direction.
- **That a number keeps its crumb.** The twelve handmade crumbs and about ninety of the oven's are pinned by checksums, and one is pinned in the page too.
- **That a link keeps its crumb in any browser.** One link is pinned, and gives the same villagers in native code and in the page. Nothing in it depends on the browser, but only Chromium has been tried.
- **That a forged link is turned away quickly,** and never panics. So is that it's turned away for a villager with no room, a name that the kitchen wouldn't keep, or cuts that aren't written as it writes them.
- **The rest of the kitchen:** that cuts are remade along their own lines, that C finds a cut, that room is found for a filling if there's any, and the order of undoing, which is compared with a model. Copying a link is tested with a stand-in for a browser that refuses.
- **That kept cuts do come back,** and don't fail their check. Generated boards are drawn, adjusted, saved and opened again, and have to be the same in every corner. Other tests have two tabs, nonsense in storage, and a browser that's full.
- **That Back and Forward bring the latest cuts.** test/going_back.mjs walks through the history at random, in a Chromium whose back/forward cache is on.
- **The page:** dragging, tapping, touch, keys, the focus, the order of undoing, the animation, its words, and saving, from two tabs too. So is that it follows the address, says when a link names no crumb, and shows no help that hasn't been paid for. After every event in a test, the cuts on show in a lift have to be the ones that were judged, and a win on show has to have been saved. Nothing tests how the sounds sound.

## The code

| In site/src | What it has |
|-|-|
| rules/ | Geometry, cutting, balance, verdicts, scores and the bread bin of kept cuts, with their claims. It has no vars or views, and its lemmas are in proofs/ |
| levels/ | The book of handmade crumbs and the oven. Also a homemade crumb's design, how it's packed and sealed in a link, and the check that opens one |
| kitchen/ | The draft and each change to it, with their claims. It has no vars or views |
| attempt | One try at one crumb, with the claims about cuts, picking, help and stars. It has no vars either, and its lemma is in proofs/ |
| puzzle, cutting, lifting, baking and game | The page's state, each built on those before it |
| trail | The note in the browser's history of which crumb a bare address had on show |
| scene/ | The SVG picture and its animation |
| panel/ | The words and buttons beside it |

Coordinates are whole numbers. A cut adds one seam between two existing corners, once in each direction, so the two copies cancel exactly. That's what makes the first proof possible, and rules/ring.stet is the place to start reading.

The page uses Stet's look, icons, dialog, shortcuts and extra/undo, and a toast says that a link was copied. An outcome isn't a toast, since it has to stay in view for as long as the player studies it. Nor is the sentence about a broken link, or a refusal in the kitchen: the page has to take those away at the next change, which it can only do to a toast that has a button. The kitchen's tools are toggle buttons and not Stet's tabs, since they all work on the same board and have no panels.
