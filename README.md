# Stairs That Never Add Up
A logic puzzle about impossible staircases. Landings are joined by flights of stairs round a grid of courts, and each court's clue says how much higher you are after one clockwise lap of it. Set every flight as up, down or level, and the plan swings round into a building that can't exist, where monks climb for ever. There are five lessons and 80 puzzles, from 3 × 3 to 6 × 6.

    stet run --watch    # serves it at http://127.0.0.1:8080
    stet prove          # proves the claims
    stet test           # runs the tests, of which the page's need Chromium
    stet release        # writes the site to site/dist

It's written in Stet, whose pages are experimental. It has only been tried in Chromium.

## How to play
- **Tap a flight** to turn it: uphill one way, uphill the other, level, open. Or **drag along the walkways,** and they climb as you go. Arrows point uphill.
- **Tap a peak or a pit** to set its flights.
- **Drag across courts,** or tap them, to lasso them and add up their clues. When the rope leaves its open flights no choice it goes taut, and one press sets them.
- **Hint** shows what to do next. `?` lists the keys, and the whole game can be played by them.

The browser keeps your progress, and an address such as `?puzzle=abbey-3` links to a puzzle.

## The rules that it keeps
1. A flight changes height by one or zero, and counts oppositely when it's walked backward.
2. A puzzle is solved when every flight is set, each court's clockwise lap gains its clue, every flight descends from each peak, and every flight climbs from each pit.
3. The gain round any lasso is the sum of the courts inside. A lasso is any set of courts, and the rope goes counterclockwise round a hole in it.
4. Every puzzle has exactly one answer, which needs no guessing.
5. A hint is the smallest lasso that forces a flight. The brief only says that hints prefer that, and two things come before it here: a flight that's wrong, and a mark whose flights are still open.

## What's proved
These hold for every input, in any call that returns. The claims are in site/src/rules.
- Rule 1 (stairs.stet).
- The check that ends a puzzle accepts just the stairs that rule 2 describes (plan.stet), and a court's lap does go clockwise (grid.stet).
- Rule 3, for any courts and any stairs. The lasso's rim is exactly its courts' unshared sides, each once (lasso.stet).
- What a taut rope or a mark forces is so in every answer that keeps the flights already set (deduction.stet).
- Every puzzle that the page shows has one answer and no other (puzzle.stet).
- A flight that a hint calls wrong is wrong. Any other hint is given only when all is right so far, and its move agrees with the answer (puzzle.stet).
- A court, a mark or a rope is called broken only if the flights that are set can lead to no answer (status.stet).
- Saving a board never takes a level off the solved list (progress.stet).

That the monks' route is a loop which gains height and never descends is checked on every call (circuit.stet).

## What's only tested
- That the solver accepts each of the 85 levels, that hints can finish each one, and that each has a route for the monks.
- That no smaller lasso would do than a hint's. This is compared with trying every set of courts, on 600 boards of eight or nine courts.
- That a rope is always called taut when it does force a flight, and a court or a mark broken when it is.
- The drawing: that each flight is drawn at its own slope, that the rope joins up, and that the clues, signs, sums and monks on the page are the right ones.
- Clicks, drags, touches, keys, undo, saving, two tabs, and the fit on a phone. The bells' notes are tested, but no test listens to them.

## The code
| In site/src | |
|-|-|
| rules/ | The grid, lassos, the solver and the puzzles. It has no vars or views. |
| drawing/ | Geometry, also with no vars or views. layout.stet explains how an impossible building is drawn with no gaps. |
| game.stet, finale.stet, pointer.stet, keyboard.stet | The state, and the input that changes it. |
| views/ | The markup, with a style sheet beside each file. |
| tests/ | The page tests. |

The puzzles grow from seeds as they're opened. Saved games and links depend on their staying the same, so a test holds their fingerprint.

Of Stet's parts it uses the look, icons, dialog, shortcuts and extra/undo. It leaves extra/zoomable, since a drag on the board builds stairs and can't also pan, and the largest board fits a phone. It leaves toasts and tooltips, since a hint has to stay until it's acted on, and the legend is always beside the board or one tap away.
