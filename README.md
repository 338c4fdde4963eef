# Stairs That Never Add Up
A logic puzzle about impossible staircases. Landings are joined by flights of stairs round a grid of courts, and each court's clue says how much higher you are after one clockwise lap of it. Set every flight as up, down or level, and the plan swings round into a building that can't exist, where monks climb for ever. There are five lessons and 80 puzzles, from 3 × 3 to 6 × 6.

    stet run --watch     # serves it at http://127.0.0.1:8080
    stet prove           # proves the claims
    stet test            # runs the tests, of which the page's need Chromium
    stet test --scripts  # also runs those in test/, which need Python 3
    stet release         # writes the site to site/dist

It's written in Stet, whose pages are experimental. It has only been tried in Chromium. A very large browser font can make a phone's page scroll sideways.

## How to play
- **Tap a flight** to turn it: uphill one way, uphill the other, level, open. Or **drag along the walkways,** and they climb as you go. Arrows point uphill. A tap just beside a flight turns it too, but a drag from there is a lasso.
- **Tap a peak or a pit** to set its flights.
- **Drag across courts,** or tap them, to lasso them and add up their clues. When the rope leaves its open flights no choice it goes taut, and one press sets them.
- **Pencil,** or `P`, jots down a slope that an open flight can't have, and the flight then shows the two that are left. While it's on, a tap turns the jotting: can't climb east (or south), can't climb west (or north), can't be level, none. A drag rules out descending the way you go.
- **Hint** shows what to do next. `?` lists the keys, and the whole game can be played by them. When a key's button goes away, the focus returns to the board.
- **Copy a link to this board,** at the top of the page and just an icon on a phone, takes your flights and jottings to another device or a friend. If the browser won't copy it, the link is shown, selected.

The browser keeps your progress, and an address such as `?puzzle=abbey-3` links to a puzzle. On a phone's side, the tools and notes go beside the board.

## The rules that it keeps
1. A flight changes height by one or zero, and counts oppositely when it's walked backward.
2. A puzzle is solved when every flight is set, each court's clockwise lap gains its clue, every flight descends from each peak, and every flight climbs from each pit.
3. The gain round any lasso is the sum of the courts inside. A lasso is any set of courts, and the rope goes counterclockwise round a hole in it.
4. Every puzzle has exactly one answer, which needs no guessing.
5. A hint is the smallest lasso that forces a flight. The brief only says that hints prefer that, and three things come before it here: a flight that's wrong, then a jotting that shows and rules out its flight's answer, and then a mark whose flights are still open. Marks and lassos go by set flights alone, and a lasso's hint says so while any jotting shows.
6. A court, a mark or a rope is met when all of its flights are set and it holds, and broken when its open flights can't make it hold. A rope is taut when they have no choice. A broken clue has a dashed ring round it, and nothing on the plan crosses a clue. Jottings count for none of this, nor for a lasso's three figures.
7. A board is its flights and its jottings, so a level with only jottings is begun. Each level's board is saved at every change, including an undo, and a level that was once solved stays on the solved list. Undo goes back 1,000 steps at most. It starts afresh after a reload, a closed tab, a change of level, or another tab's move on the same level. If two tabs move on one level at the same moment, the later board stands.
8. The boards, the solved list and the last level played outlast a killed browser. What the first build saved comes along by itself. Wherever two copies of a board meet, the later one stands, and the first build's counts as older than any play in this one. A board's flights and jottings always come from the same copy.
9. A jotting rules out one of a flight's three slopes, and a flight has one at most. Setting the flight hides its jotting, which counts for nothing until the flight is open again. The page never jots by itself.
10. The pencil changes only the jottings of open flights. A drag skips those that have one, and is undone in one step. Keys that tap or drag follow the pencil, those for level rule out level, and those that clear a flight rub out its jotting. Courts, marks and buttons take no notice of it. It's off after a reload or a change of level.
11. When a slack rope has a jotting on an open flight, its verdict goes by every way to set its open flights that obeys their jottings and makes it add up. Either there's no way, or it offers just the flights that have the same slope in every way, or the jottings settle nothing yet. It never draws on the answer. The flights that it offers are ringed in gold. Each shows its offered slope in gold, beside any jotting that it has, and its label gives both.
12. A link to a board is the puzzle's plain link, followed by every flight and jotting, wrong or hidden ones too, and nothing else. It's at most 200 characters longer, and ends in a letter or digit. An empty or a solved board gives the plain link. Copying changes nothing.
13. A link brings exactly the board that it was copied from. If that's cut short, doesn't fit the puzzle, was copied from another puzzle or is the answer, the puzzle opens as by a plain link, and the page says that it couldn't read the board.
14. Opening a link saves nothing, so looking at one never costs you your own board. The link's board stays, through reloads and other tabs' moves, until you move or change level. A move saves it as usual, and takes it out of the address. If you have a different board of your own on that level, that board is one Undo behind the link's. The page then warns first that a move replaces it, and that a reload, closing the tab or a change of puzzle then loses it.
15. A tap or a drag acts on just the places that were under the finger, however the page is scrolled or zoomed. Until the puzzle is solved, the board stays where it is on the screen, whatever the notes do. So a note that goes may leave an empty space at the foot of the page, until you scroll back. For a player who uses keys, the page still scrolls to the focus.
16. A pinch on the board zooms the page. From when a second finger lands, on the board or off it, until all are lifted, no finger sets, jots or lassos anything. What a drag had already done stays, as one step of Undo.
17. Where the notes scroll beside the board, each press of Hint brings its words into sight, and each change of lasso its sums, with their button too if there's room. A hint's words come before its sums. Otherwise the notes stay where you scrolled them. Only the notes scroll, so on a page that's pinched larger you may have to pan to them.
18. In the list of puzzles, solved, begun and new differ by more than color, and the current puzzle and the focus stand out. With forced colors on, a solved puzzle has a tick, and a begun one has a bar.

An address with no puzzle in it opens the one that was last played or chosen in any tab, even on a reload.

## What's proved
The claims are in site/src/rules. They hold for every input, but don't say that the code finishes without a panic. They're about the rules alone. What the page draws, what a tap, a drag, a key or a button does, and the browser's storage, address and clipboard are only tested.

**Stairs and lassos**
- A flight changes height by one or zero, and counts oppositely when it's walked backward (rule 1, stairs.stet).
- A puzzle counts as solved just when rule 2 says so, and a court's lap does go clockwise (plan.stet and grid.stet).
- The gain round any lasso is the sum of its courts. The rope follows each side that its courts don't share, once (rule 3, lasso.stet).
- A lasso's figures are right: the clues inside, the gain along the rope, what's left, and which flights are open (deduction.stet).
- What a taut rope or a mark forces is true of every answer that keeps the flights already set (deduction.stet).
- "Met", "broken" and "taut" are used just when rule 6 says, and a taut rope always has flights to offer. Nothing is broken while the flights that are set can lead to an answer. A puzzle is solved just when every court and mark is met (status.stet).

**Puzzles and hints** (puzzle.stet and search.stet)
- Every puzzle that the page can show has just one answer, and there's always a hint until it's solved (rule 4).
- Hints come in rule 5's order: a wrong flight, a wrong jotting that shows, a mark with an open flight, and then a lasso. A right flight or jotting is never blamed.
- No fewer courts than a hint's lasso force a flight, even if they don't touch. Jottings are left aside.
- Following a hint's mark or lasso sets at least one open flight, agrees with the answer, and changes nothing else.

**Jottings**
- Making or rubbing out a jotting changes no flight and no other jotting, and does nothing on a flight that's set (board.stet).
- Any rope's verdict on its jottings is the one in rule 11. It says that there's no way just when there's none, and offers exactly the flights that have the same slope in every way (ways.stet).
- If your flights and the jottings that show are right, a rope never says that there's no way, and all that it offers is right (ways.stet).

**Saving** (progress.stet and notation.stet)
- A saved board reads back with the same flights and jottings, and its level is begun just when it has either.
- Saving a board leaves the other levels alone, and never takes one off the solved list. It adds this level just when the page says that it's solved. That the page says so rightly, and that no two levels are saved under one name, are only tested.
- When two copies of the progress are merged, the later of each board stands, and so does the later choice of level. A level is solved just when either copy says so. That the page merges every copy that it meets is only tested.
- In a merge, a board's flights and jottings come from the same copy. This assumes that no copy dates its jottings after their board, which no build does.
- A move counts as later than the board that it was made on, whatever the clock says. Choosing a level changes no board.
- The first build's save brings its wins, and its board for each level that this build has never saved. It never replaces later play.

**Links** (link.stet)
- An empty or a solved board gives the plain link. Any other board's link is at most 200 characters longer, and ends in a letter or digit.
- The link to an unsolved board depends only on its level, flights and jottings, and not on the clues or the answer.
- The board in a link reads back with exactly the flights and jottings that it was copied from, and is refused if it's cut short. That the link opens the right puzzle, and that a board that's garbled, solved or another puzzle's is refused, are only tested.

That the monks' route is a loop of built flights which gains height and never descends is checked on every call, and that check is proved to accept just such loops (circuit.stet).

## What's only tested
- That each of the 85 levels can be made and is accepted by the solver, that its hints come to an end, and that it has a route for the monks.
- That the levels keep their ids, clues, marks and answers, that the page's JavaScript grows the same clues and marks, and that a game that's already saved still opens.
- That the page follows the rules above, including rules 7, 9, 10 and 14. Two tabs play at random on three levels of up to 3 × 3, with jottings, hints, lassos, links, undo, reloads and wins. After each step, both are compared with a plain version of the game (tests/random_play.tests). The games come from fixed seeds.
- Rule 8. Some of the random games crash, and tests/recovery.tests has the awkward orders. test/killed_browser.py kills a real Chromium.
- That the button copies the link and changes nothing, and that a link that's already been sent keeps its meaning. test/links.py uses a real Chromium's clipboard, and has it refuse.
- The drawing: that each flight is drawn at its own slope, that the rope joins up, and that the clues, signs, jottings, offered slopes, sums and monks on the page are the right ones.
- That a tap on a clue, the middle of a flight or a mark acts on that very thing, on crooked boards too, and that a flight answers from 11 pixels away on a phone that's 360 wide (tests/aim.tests and test/looks.py).
- Rule 15. On six screens, tests/scrolling.tests scrolls and touches at random, and checks that the board hasn't moved.
- Rule 16. In test/pinches.py, up to three fingers land, slide and lift at random on a zoomed page. The touches are emulated, and no real phone has been tried.
- Rule 17, on five screens whose page and notes are scrolled at random (tests/notes_in_sight.tests).
- Rule 18 with forced colors, by the shapes in pictures of the list (test/contrast.py).
- That nothing crosses a clue, that no line of a note ends in a sign, and that the list of puzzles shows the focus and the current level apart.
- That a pointer with no button down changes nothing, and that a player who uses keys always has the focus somewhere.
- Clicks, drags, touches, keys, saves that cross, full or damaged storage, and the fit on a phone, upright or on its side. On a side smaller than 640 × 360, the figures below a hint may need scrolling to. The bells' notes are tested, but no test listens to them.

## What can still be lost
- A move reaches the disk a moment after it's made, so a kill in that moment loses it.
- After a crash, the page shows an older copy for a moment, until the last one comes back. A move in that moment makes the later board, so that one level goes on from the older copy. If the clock was set back across the crash, the recovered board may stand instead, and "/" may need a reload to reach the last level.
- A browser has no lock on its storage, so if two tabs save within a few milliseconds, one save can be overwritten. Its tab saves it again on hearing of the other, unless it has closed by then.
- A level has one saved board, so a move on a link's board replaces your own. Undo goes back to yours only for as long as rule 7 keeps the undo history. So besides what the page warns of, yours is lost after 1,000 moves, or once another tab moves on that level.
- A damaged link can open without a warning, since it has no checksum. If one of its letters is changed to another from a to p, it opens with that flight changed. If it's cut before its `&b`, or its `&` has become `&amp;`, it opens as a plain link.
- A tab that still runs the first build doesn't see later progress, and its moves come along only on levels that this build hasn't played. Its wins always do.
- A tab that runs a build from before the pencil shows no jottings, and its move on a level drops that level's.

## The code
| In site/src | |
|-|-|
| rules/ | The grid, lassos, jottings, links, the solver and the puzzles. It has no vars or views. |
| rules/proofs/ | Why the search finds the smallest lasso, and why a rope needn't try every way to obey its jottings. None of it runs. |
| drawing/ | Geometry, also with no vars or views. layout.stet explains how an impossible building is drawn with no gaps. |
| game.stet, saves.stet, finale.stet, pointer.stet, keyboard.stet, focus.stet, scrolling.stet | The state, and the input that changes it. |
| views/ | The markup, with a style sheet beside each file. |
| tests/ | The page tests. The scripts that drive Chromium themselves are in test/, at the project's top. |

The puzzles grow from seeds as they're opened. Saved games and links depend on their staying the same, so tests hold their fingerprints.

Of Stet's parts it uses the look, icons, dialog, shortcuts, toasts and extra/undo. It leaves extra/zoomable, since a drag on the board builds stairs and can't also pan, the largest board fits a phone, and a pinch zooms the whole page. A toast says only that a link is copied, since a hint, or a note on a link's board, has to stay until it's acted on. It leaves tooltips, since the legend is always beside the board or one tap away.
