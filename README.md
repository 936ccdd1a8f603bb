# A Crumb for Every Bearer

A puzzle in a web page. Some tiny villagers have crawled under an enormous crumb, and can't shift their feet. Cut it so that each has one piece that balances on their head. When they stand up, the good pieces are carried home and the bad ones tip off toward their heavy side.

It's HTML and SVG, written in Stet. Stet's pages are experimental, and this one has only been tried in Chromium.

    stet run --watch                  # serves it at http://127.0.0.1:8080
    stet prove --thorough             # proves the claims
    stet test --thorough --scripts    # runs the tests, some of them in Chromium
    stet release                      # writes the site to site/dist

## How to play

- **Drag** across the crumb to cut it. Cuts are straight, and can stop at an earlier cut.
- **Drag a cut's grips** to swing it or slide it. Slide it off the crumb to take it back.
- **Stand up!** shows whether the pieces balance. After a miss, dots stay where the balance points were, and you can try again as often as you like.
- **By keyboard,** C makes a cut, Tab and the arrow keys move its grips, and S stands up. The page lists the rest.

There are twelve handmade crumbs. After those, an oven bakes one for any number, such as today's date, and `?crumb=4821` shares it.

## The rules

1. Every piece must have exactly one bearer under it, and no crumb may be left over.
2. A piece's balance point comes from its real outline, raisins and holes, and must be over its bearer's head.
3. The bearers are placed from a known set of cuts, so every level can be solved.

The brief leaves these to the page:

- A raisin weighs eight times as much as bread, and a hole weighs nothing. A cut through a raisin gives each piece its share.
- A head is the round hood that's drawn, and its edge counts. A bearer is under the piece that covers the middle of their head.
- A stroke cuts each piece that it goes more than halfway across, or else the one that it goes furthest into. The cut always reaches that piece's edges. One that would only take off a speck isn't made.
- Moving or removing a cut remakes the later ones, and drops any that no longer part a piece.
- A win is worth three stars, or two if the balance dots were turned on, or one after a hint. The first three crumbs show their dots for free.
- The browser keeps the best stars for each crumb, and whether sound is on. It doesn't keep cuts.

## What's proved

These hold for every crumb and every set of cuts, for calls that return.

- **Cutting never loses or invents crumb.** At every point, the pieces add up to just what the whole crumb had there. Each outline stays closed, and each cut makes exactly one more piece.
- **A piece is carried exactly when** one bearer is under it and the balance point that was worked out for it is over their head. It's called left over exactly when nobody is under it, and shared exactly when several are.
- **A lift is judged a win exactly when every piece is carried.** Then every point of the crumb is in a piece that goes home.
- **No level exists whose known pieces wouldn't all be carried.** This is checked each time that a level is made, and the proof is that there's no way round the check.
- **Recording a win never lowers a crumb's stars,** or changes another crumb's.

## What's only tested

- **Working out the balance point.** It's compared with sums done by hand, with a slow model that weighs a grain at a time, and with the shapes that the page draws.
- **The geometry that the proofs rest on:** the test of whether a point is inside an outline, that a cut goes where it was drawn, and that pieces don't overlap. A cut ends at a corner of the outline, so its ends can bend by about four pixels.
- **That levels do get made, and can be won by hand.** Every handmade crumb is won with the pointer in a browser, and with a shaky copy of its cuts. A few hundred of the oven's are made and solved.
- **The page:** dragging, touch, keys, undo, the animation, its words, the cost of help, and saving. Nothing tests how the sounds sound.

## The code

| In site/src | What it has |
|-|-|
| rules/ | Geometry, cutting, balance, verdicts and scores, with their claims. It has no vars or views |
| levels/ | The book of handmade crumbs, and the oven |
| puzzle, cutting, lifting and game | The page's state, each built on those before it |
| scene/ | The SVG picture and its animation |
| panel/ | The words and buttons beside it |

Coordinates are whole numbers. A cut adds one seam between two existing corners, once in each direction, so the two copies cancel exactly. That's what makes the first proof possible, and rules/ring.stet is the place to start reading.

The page uses Stet's look, icons, dialog, shortcuts and extra/undo. It leaves out toasts, since an outcome has to stay in view for as long as the player studies it.
