# A Crumb for Every Bearer

This is a puzzle game in a web page, about judging where things balance. Some tiny villagers have crawled under an enormous crumb, and can't shift their feet. You cut it so that each has one piece that balances on their head. When they stand up, the good pieces are carried home and the bad ones tip off toward their heavy side.

There are twelve handmade crumbs. After those, an oven bakes one for any number up to 99,999,999, such as today's date, and an address such as `?crumb=4821` shares it. **All crumbs** opens the pantry, where you choose among them. From there, **Bake your own** opens a kitchen where you can set a puzzle and send its link to a friend.

## Win your first crumb

The page is HTML and SVG, written in Stet. Run `stet run --watch` in this folder, and open http://127.0.0.1:8080/?crumb=1. That crumb is First Bite, and Pip and Bram are under it.

1. Press **C**. That cuts between them, and the page says "Bram's piece leans to the left."
2. Press **Shift+Right** three times. The cut slides until each piece's dot is on a head, and the page says "Every piece balances. Up they get!"
3. Press **S**. They stand up, and the page says "Every crumb is home!" You've won three stars.

This command plays the same three steps for you:

```sh
stet eval site/src/app.stet <<'END'
tab = open_tab("/?crumb=1"); tab.press("c"); for _ in 0..3 { tab.press("shift+right") }; tab.press("s"); wait(3s); tab.texts(css(".news h3"))
END
```

Its answer is `["Every crumb is home!"]`.

With a mouse or a finger, drag across the crumb to cut it. Click or tap a cut to pick it, and then drag its grips to swing or slide it, or slide it off the crumb to take it back. **Stand up!** shows whether the pieces balance. After a miss, dots stay where the balance points were, and you can try again as often as you like. By keyboard, C cuts between villagers who share a piece, Tab reaches every cut's grips, and the page lists the other keys.

## What's proved, and what's only tested

A proof holds for every crumb and every set of cuts, unless the code crashes or never finishes. The proofs cover the rules, and not the page around them. They also trust the code that measures "nearest", "within reach", "room" and "distance".

**These are proved.**

- Cutting never loses or invents crumb. Each outline stays closed, and each cut makes exactly one more piece.
- A piece balances at its balance point, to well under a pixel, going by its rim, its holes and its share of each raisin. The crumb that's weighed is the crumb that counts as over a bearer, but for points exactly on the lines that the weighing uses.
- A piece is carried, shared or left over exactly as the first two rules below say, and a lift wins exactly when both are kept. The pieces that are judged belong to the crumb that the number or the link names.
- In play, only a drag from the picked cut's grip, within reach, moves or removes a cut. Moving or removing one leaves the earlier ones alone, by pointer or by key, and a drag makes the cuts that it previews.
- In play, a tap picks the nearest cut within reach, and picking changes nothing else. Drawing, Hint, Undo, Redo, Clear and Delete leave none picked.
- A stroke is made as a hint exactly when it follows one that's been paid for. Following all the hints in order wins an uncut crumb. So does drawing each exactly, on show or not, unless one is taken for another that's on show.
- Stars are saved only for a win, and only for that crumb, whose best never falls. A win is worth just what its help allows, and no star comes back while the crumb stays open.
- A crumb only opens with cuts that were kept under its own number or link, which no other shares. They're worth the stars that were kept with them, and later help is charged only to those same cuts.
- The twenty kept crumbs and the twelve shelved links stay in order, latest first. Clearing or forgetting a crumb frees its place, and pushes out no other.
- Only stars, kept cuts, the Homemade shelf and the sound switch write to the browser's storage.
- A draft never has over seven pieces or twelve fillings, and a change of fillings is refused exactly when they'd be too many or too close. A refused change changes nothing, a drag leaves what it previews, and Clear keeps the shape and the fillings.
- A draft's villagers stand at their pieces' balance points, and nothing bakes unless there are two or more, each with room to stand.
- A homemade link is at most 500 letters, digits, hyphens and underscores. Once it's cut short, or has one character changed to another letter, digit or ASCII sign, it never opens, and isn't read as a number.

**These are checked on every call,** and what's proved is that the rules can't skip the check.

- Every level can be solved. As each is made, its hints are drawn as a player's strokes, and have to win. The proofs about following hints rest on this.
- Whoever wrote a homemade link, it only opens with one to six hints that win and can be told apart, and up to twelve fillings that keep their distance. Bake reads its own link back, and has to find the draft's shape, fillings, cuts, name and villagers.
- Kept cuts give the same cuts, and pieces with the same 32-bit checksum, or else the crumb opens uncut.
- Every cut that a stroke makes lies at least partly beside it, or beside the hint that it follows, with both ends within 36 units of that line. No cut leaves a piece whose rim or holes cross or touch.
- Undo and Redo never bring back another crumb's cuts.

**Everything else is only tested.** These matter most.

- A raisin's share of a piece is compared with sums done by hand, with two slow models, and with the shapes that the page draws.
- The rest of the geometry is tried on generated boards: that a stroke cuts what it crosses, that going over a cut changes nothing, where a moved cut and the later ones land, that holes stay with their pieces, that pieces don't overlap, and that C finds a cut.
- Every handmade crumb is won with a shaky hand, and in a browser by mouse and by finger. A few hundred of the oven's are made and solved. The handmade ones, about ninety of the oven's and two homemade links are pinned, so that they keep their crumbs.
- The kitchen's Knife shares play's code, but its picking and adjusting are only tested. So is that a fair draft bakes, that room is found for a filling, that the largest crumb fits in a link, and that a forged link is turned away quickly if it's unfair.
- The order of undoing is compared with a model. Tests also show that the cuts you last left do come back, and that a win and Bake forget them, with two tabs, nonsense in storage and a full browser too.
- The page is tested for its pointer, keys, words, saving and addresses, and for showing no help that hasn't been paid for. test/going_back.mjs tries Back and Forward with Chromium's back/forward cache on. Nothing tests how the sounds sound.

## The rules

1. Every piece must have exactly one bearer under it, and no crumb may be left over. A bearer is under the piece that covers the middle of their head.
2. A piece's balance point must be over its bearer's head, which is the round hood that's drawn, edge and all.
3. The balance point comes from the real outline, raisins and holes. A raisin weighs eight times as much as bread, a hole weighs nothing, and a cut through a raisin gives each piece its share.
4. The bearers are placed from a known set of cuts, so every level can be solved. Those cuts are its hints.

### Drawing cuts

- A stroke cuts each piece that it goes more than halfway across, or else the one that it goes furthest into. The cut is straight, and always reaches that piece's edges, so it can stop at an earlier cut. One that would only take off a speck isn't made.
- Every cut lies along its stroke, to within about three pixels. It ends at a corner of the outline, so its ends can bend by about four.
- A piece is all in one part. A cut that would graze a hole or an edge, and so pinch a piece in two, is slid aside by up to about three pixels, or else isn't made.
- Where a stroke only goes over a cut, keeping within about four pixels of it, it cuts nothing. But a stroke that stops right at a thin neck against that cut, as a hint may, parts the neck.
- A stroke that follows a hint on show is previewed and made as that hint, as if it had been drawn exactly. To follow one, it has to have both ends within a grip's reach of the hint's endless line, and run beside more than half of the hint, in either direction. Of several, it follows the one whose line is nearest to its farther end, or the earlier on a tie. Hidden hints attract nothing, and no hint attracts a grip, the arrow keys or C.
- A drag only answers to the pointer that began it, and Escape abandons it.

### Picking, moving and undoing

- Only the picked cut shows grips, and only a drag from one of those moves a cut. Every other drag draws, wherever it begins.
- A click or tap picks the nearest cut within a grip's reach, or the earlier on a tie, and one elsewhere on the board picks none. A drag that comes back to where it began isn't a tap, and nor is one that follows a hint, however short. Giving a grip the focus also picks its cut. Picking changes no cut, and costs no star.
- A cut stays picked while it exists, even through a missed lift. Drawing, an abandoned stroke, Hint, Undo, Redo, Clear and changing crumb leave none picked. A grip that's hidden lets go of any drag and of the focus, and Tab then starts from the first cut.
- Moving or removing a cut leaves the earlier ones alone. It remakes the later ones, each along its own line, and drops any that no longer part a piece.
- A later cut that ended on the moved one, or at a hole which that opened, stays on its own side and goes on meeting it, however far it's moved. Its own side is that side's half of the piece which the moved cut now parts. If the rim, or a third cut in that half, has come between them, it stays where it was and stops there. If its line parts nothing in that half, it's remade like any other, so it may change sides or be dropped.
- Undo goes back up to 100 steps. Picking is no step, and nor is a stroke that cuts nothing.
- A held arrow key is one step. That never includes an earlier key's move, even if the key went down with Ctrl, Alt or Meta, or while the cut couldn't be moved. Giving a grip the focus begins a new step, and in the kitchen so does a tap on it.

### Stars and kept cuts

- A win is worth three stars, or two if the balance dots were turned on, or one after a hint. The first three crumbs show their dots for free.
- The browser keeps each crumb's best stars, the cuts in unfinished crumbs, the Homemade shelf, and whether sound is on. If it refuses to save a win, the page says so.
- However an unfinished crumb is opened, it has exactly the pieces that it was left with, or else is uncut. It never has another crumb's cuts, even if the two are homemade and differ only in their names.
- Cuts are kept as soon as they change, but not during a drag. They come back in their order, ready to be adjusted. None is picked, Undo and Redo have no steps, the villagers are crouching, and a missed lift's marks are gone.
- Cuts come back with what their help has cost. The hints and the dots are put away, and showing them again costs no more. Help is forgotten only when a crumb opens uncut, so to try for three stars, Clear it and reload, or win it and play it again.
- A win forgets that crumb's cuts as the villagers stand up, and so does baking it. Bake and "Play this one again" always open it uncut.
- Cuts are kept for the twenty crumbs in which they changed most recently. Looking, picking, a missed lift and help aren't changes. A crumb that's left uncut takes no place, though one that it has already pushed out doesn't return.
- With one crumb in two tabs, the latest change is what's kept, and neither board changes.
- If what was kept can't be used, or the browser refused to keep the latest change, the crumb opens uncut, with no complaint.

### Which crumb opens

- The same number or link always gives the same crumb. An address that has no `crumb` opens the first unsolved one, even on a reload, unless it's the kitchen's, `?kitchen`.
- A link is broken if its `crumb` names none, such as an empty one or `?crumb=4821.` with its full stop. The first unsolved crumb then stands in, and a sentence at the foot of the board says so. That goes at the first cut or change of crumb, and comes back only if the broken link is opened again.
- If the first unsolved crumb is one of the oven's, the address changes to name it.
- Next crumb opens the next number, and 1 comes after the last. After a homemade crumb, it opens the first unsolved one.
- A visit to the kitchen leaves the crumb in play just as it was, Undo and all.
- **Back and Forward** return to what was on show at that step, whatever has been won since. That may be the kitchen, as after baking, or a stand-in with its sentence. They open a crumb as a reload does, with the latest cuts that are kept, even from the browser's back/forward cache. From the kitchen, they only open the crumb in play anew if another tab has kept different cuts for it or had more help with them, or if the page was left in between.

### The kitchen

- A draft has one of the twelve handmade shapes, with its dough, and starts on First Bite. Choosing another empties it of fillings and cuts. It lasts until the page is reloaded, even after baking.
- The Knife cuts, picks and adjusts as in play, but refuses the whole of a stroke that would make over seven pieces. C cuts the largest piece in two. A picked cut's grips answer to any tool, though only the Knife picks by a tap, and choosing a tool leaves none picked.
- With Raisin, Small hole or Large hole, a tap adds that filling, up to twelve in all. A drag moves any filling, or removes it if its middle ends outside the rim. The cuts are then remade along their own lines, and any that no longer parts a piece is dropped.
- Raisins lie level, and holes are round, of radius 450 or 750. Fillings stay at least 120 from the rim and each other, counting a raisin as a circle of radius 370. The kitchen refuses a change that would break that, such as a tap on a filling or off the crumb, and says why.
- By keyboard, the button after the tools adds a filling somewhere with room, and gives it the focus. Tab reaches each filling, the arrow keys move it, and Delete removes it.
- A villager stands at each piece's balance point. During a drag, the pieces and the villagers are those that letting go would leave.
- Undo works as in play, and each change of shape, filling or cut is one step. The name and the tool aren't steps. Clear removes only cuts.
- The name is plain text, and is cut off after 40 code points. Spaces at its ends are dropped, and a blank one means "A Homemade Crumb".
- Bake needs a fair puzzle, and until then the kitchen gives the first reason that applies. There have to be two pieces. Each head's middle has to be on its own piece, 300 from every edge and 570 from every raisin's middle. And it has to pass every other check that levels get, with no hint that would be taken for another.
- A homemade crumb plays as crumb 4 does, with the baker's cuts as its hints. Its link carries the whole crumb, in at most 500 letters, digits, hyphens and underscores. One that's cut short, has a character changed or describes anything that the kitchen wouldn't bake is broken, and is never read as a number.
- The Homemade shelf has the last twelve different links that were opened in this browser, latest first. Stars belong to the link, so the same cuts under another name start with none. They outlast the shelf, and don't count toward the 36.

### The panel

- On any uncut crumb but the first, which shows how, the message box adds "Drag across the crumb to cut it."
- A double click on the main button takes one step.
- Every button fits within the panel's width. On a small phone that's held sideways, Undo, Redo and Clear drop their icons to do so.
- On a phone that's held sideways, the kitchen's board, tools, message and Bake are in view together. Under 390 pixels high, Bake stays at the foot and the rest scrolls.

## Limits

- Stet's pages are experimental. This one has only been tried in Chromium, and not on a real phone.
- Someone who decodes a homemade link can read its answer, since it carries the cuts and isn't encrypted.
- A new stroke can't begin on the picked cut's grips, which reach at least 12 pixels for a mouse and 18 for a finger. Tap elsewhere first.
- A grip or a filling follows the smallest movement, so a tap that slips on one moves it by that much.
- A cut that's dropped goes without a word, as when a hole is tried where cuts cross. Moving things back afterward doesn't return it, but Undo does.
- Two hints in one line, as in a homemade cross, need a stroke each while they're on show, and nothing says so.
- In about one oven crumb in 200, such as 20270117, a hint passes very close to a hole. A cut that's two pixels from there can lose, if it grazes the hole without following a hint on show.
- A piece's neck has no least width, so one that's too thin to see still holds.
- Play has no limit on pieces, but with some 260 a step can take about a second.
- Reloading or leaving an uncut crumb forgets its help, so someone who remembers a hint can then win three stars.
- Returning from the kitchen by the pantry doesn't show cuts that another tab has made meanwhile, and your next change replaces them in what's kept.
- Kept cuts that can't be read may cost every crumb its cuts. So does a browser that refuses even to forget one crumb's, so that none come back out of date.
- A browser that's killed can lose its last minute of saves, and a crumb then has the cuts from before that.

## Crumbs and links that have changed

Mending bugs has changed a few that people may have shared. If the pins in levels/links.tests or levels/homemade.tests fail, more have.

- Of the first 99,999 crumbs, 49473 was replaced, since its hints didn't win. The villagers moved by more than a pixel in 8499 and 95581, since a known piece was pinched in two.
- A homemade link no longer opens if one of its hints only goes over an earlier cut, and tracing it would cut well past its own ends. That takes a cut within four pixels of another, beside a neck as thin as that.

## The code

    stet prove --thorough             # proves the claims
    stet test --thorough --scripts    # runs the tests, some of them in Chromium
    stet release                      # writes the site to site/dist

| In site/src | What it has |
|-|-|
| rules/ | Geometry, balance, verdicts, scores and kept cuts. Also the knife that play and the kitchen share: `moves` and `undo_steps`, over `gesture`, `strokes`, `moving` and `slices` |
| levels/ | The book of handmade crumbs, the oven, and a homemade crumb's design and link |
| attempt, kitchen/ | One try at one crumb, and the kitchen's draft, each with what it adds to the knife |
| pointer, puzzle, cutting, lifting, baking, progress | The page's state, and what it saves |
| address, opening, game, keys | Which crumb the address asks for, when it's opened anew, and the steps from one to the next |
| scene/, panel/ | The SVG picture, and the words and buttons beside it |
| page_tests/ | The tests of the page, by subject. helpers/player.tests drives it, and helpers/screen.tests reads it |

The first three rows have no vars or views, and most of the claims. Their tests lie beside them, with shared data in rules/samples.tests and levels/examples.tests, and their lemmas are in proofs/ folders.

Coordinates are whole numbers, and a unit is about a tenth of a pixel. A cut adds one seam between two existing corners, once in each direction, so the two copies cancel exactly. That's what makes the first proof possible, and rules/ring.stet is the place to start reading.

The page uses Stet's look, icons, dialog, shortcuts and extra/undo, and a toast says that a link was copied. A lift's outcome isn't a toast, since it has to stay in view while the player studies it. Nor is the sentence about a broken link, or a refusal in the kitchen: the page has to take those away at the next change, which it can only do to a toast that has a button. The kitchen's tools are toggle buttons and not Stet's tabs, since they all work on the same board and have no panels.
