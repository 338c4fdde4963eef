# Stairs That Never Add Up
This is a logic puzzle about impossible staircases, played on a web page. It has five lessons and 80 more puzzles, from 3 × 3 to 6 × 6.

## The puzzle
You look down on a building that's laid out as a grid. Each square of the grid is a **court,** and at each corner of a court is a **landing.** A **flight** of stairs joins each landing to the next. A flight is **open** until you set its **slope:** uphill one way, uphill the other, or level.

Walk round a real courtyard, and you end no higher than you began. Here, each court has a **clue,** which says how much higher you are after one clockwise lap of it. Some landings have a **mark** too. Every flight descends from a **peak,** and every flight climbs from a **pit.** Set every flight so that the clues and marks hold, and the view swings round to show a building that can't exist, where monks climb for ever.

Two things help you to reason:
- A **lasso** is a set of courts that you pick, to add up their clues. Its **rope** runs round its edge, and a lap of the rope gains that sum. The rope is **taut** when the sum leaves its open flights no choice, and **slack** while they have one.
- A **jotting** is a note in pencil of one slope that an open flight can't have.

Your **board** is the building with the flights that you've set and your jottings, and a **move** is any change to those. The **notes** are the panels beside or below the board, which give hints and a lasso's sums.

## Running it
The page is written in Stet, whose pages are experimental. You need `stet`, and Node 22.15 or later.

1. Run `stet run` in this folder, and open http://127.0.0.1:8080/?puzzle=lesson-4. It shows two courts, and each has the clue +3.
2. Drag from one clue to the other, to lasso both courts. The notes say that +6 is left for 6 open flights, so the rope is taut.
3. Press "Set those 6 flights". They now climb clockwise round the outside.
4. Each court has gained its 3, so the flight between them must be level. Click it three times. The page says "Solved. It can’t be built.", and the monks set off.

These are the other commands:

    stet run --watch     # serves the page, and rebuilds it as you edit
    stet prove           # proves the claims
    stet test            # runs the tests, of which the page's need Chromium
    stet test --scripts  # also runs those in test/, which need Python 3
    stet release         # writes the site to site/dist

## How to play
- **Tap a flight** to turn it to its next slope, or open it again. Or **drag along the flights,** and they climb as you go. Arrows point uphill. A tap just beside a flight turns it too, but a drag from there is a lasso.
- **Tap a peak or a pit** to set its flights.
- **Drag across courts,** or tap them, to lasso them. When the rope offers some flights, one press sets them.
- **Press Pencil,** or `P`, to make jottings. A jotted flight shows the two slopes that are left.
- **Press Hint** to see what to do next.
- **Press "Copy a link to this board",** which is just an icon on a phone, to take your board to another device or a friend. If the browser won't copy the link, the page shows it, selected.
- **Press `?`** to list the keys, by which the whole game can be played. If a button goes away while it has the focus, the focus returns to the board.

## The rules that it keeps
**Stairs**

1. A flight changes height by one or zero, and counts oppositely when it's walked backward.
2. A puzzle is solved when every flight is set, each court's clockwise lap gains its clue, every flight descends from each peak, and every flight climbs from each pit. Every puzzle has exactly one such answer, which needs no guessing.

**Lassos and hints**

3. The gain round any lasso is the sum of the courts inside. A lasso is any set of courts, and the rope goes counterclockwise round a hole in it.
4. A court, a mark or a rope is met when all of its flights are set and it holds, and broken when its open flights can't make it hold. A rope is taut when they have no choice. Jottings count for none of this, nor for a lasso's three figures. A broken clue has a dashed ring round it, and nothing that's drawn on the board crosses a clue.
5. A hint is the smallest lasso that forces a flight. SPEC.md only says that hints prefer that, and three things come before it here: a flight that's wrong, then a jotting that shows and rules out its flight's answer, and then a mark whose flights are still open. Marks and lassos go by set flights alone, and a lasso's hint says so while any jotting shows.

**Jottings**

6. A jotting rules out one of a flight's three slopes, and a flight has one at most. Setting the flight hides its jotting, which counts for nothing until the flight is open again. The page never jots by itself.
7. The pencil changes only the jottings of open flights. A tap turns a jotting in this order: can't climb east (or south), can't climb west (or north), can't be level, none. A drag rules out descending the way you go, and skips flights that have a jotting. Keys that tap or drag follow the pencil, those for level rule out level, and those that clear a flight rub out its jotting. Courts, marks and buttons take no notice of the pencil. It's off after a reload or a change of puzzle.
8. When a slack rope has a jotting on an open flight, its verdict goes by every way to set its open flights that obeys their jottings and makes it add up. Either there's no way, or it offers just the flights that have the same slope in every way, or the jottings settle nothing yet. It never draws on the answer. Each flight that they settle is ringed in gold, and shows its slope in gold beside any jotting that it has. Its label gives both.

**Undo and saving**

9. Undo takes back one move at a time. A drag is one move, with the pencil or without, and even if a second finger cuts it short. Undo goes back 1,000 moves at most. It starts afresh after a reload, a closed tab, a change of puzzle, or another tab's move on the same puzzle.
10. The browser saves each puzzle's board at every move, including an undo. A puzzle is begun if its board has a flight or a jotting, and one that was once solved stays on the solved list. The boards, the solved list and the last puzzle played outlast a killed browser. An address such as `?puzzle=abbey-3` opens that puzzle. One with no puzzle in it opens the one that was last played or chosen in any tab, even on a reload.
11. Wherever two copies of a board meet, the later one stands, even if two tabs move at the same moment. A board's flights and jottings always come from the same copy. A save in the oldest format, which kept no times, comes along by itself and counts as older than any other play.

**Links**

12. A link to a board is the puzzle's plain link, followed by every flight and jotting, wrong or hidden ones too, and nothing else. It's at most 200 characters longer, and ends in a letter or digit. An empty or a solved board gives the plain link, and copying changes nothing. Opening a link brings exactly the board that it was copied from. If that's cut short, doesn't fit the puzzle, was copied from another puzzle or is the answer, the puzzle opens as by a plain link, and the page says that it couldn't read the board.
13. Opening a link saves nothing, so looking at one never costs you your own board. The link's board stays, through reloads and other tabs' moves, until you move or change puzzle. A move saves it in place of your own, and takes it out of the address. If you have a different board of your own on that puzzle, it's one Undo behind the link's, and after a move it lasts only while Undo can reach it (rule 9). The page then warns first that a move replaces it, and that a reload, closing the tab or a change of puzzle then loses it.

**The screen**

14. A tap or a drag acts on just the places that were under the finger, however the page is scrolled or zoomed. Until the puzzle is solved, the board stays where it is on the screen, whatever the notes do. So a note that goes may leave an empty space at the foot of the page, until you scroll back. For a player who uses keys, the page still scrolls to the focus.
15. A pinch on the board zooms the page. From when a second finger lands, on the board or off it, until all are lifted, no finger sets, jots or lassos anything. What a drag had already done stays.
16. On a wide screen the notes go beside the board, and on a phone's side the tools do too. There, each press of Hint scrolls its words into sight, and each change of lasso its sums, with their button too if there's room. A hint's words come before its sums. Otherwise the notes stay where you scrolled them. Only the notes scroll, so on a page that's pinched larger you may have to pan to them.
17. In the list of puzzles, solved, begun and new differ by more than color, and the current puzzle and the focus stand out. With forced colors on, a solved puzzle has a tick, and a begun one has a bar.

## What's proved
A claim is a statement in the code that `stet prove` proves for every input. It doesn't say that the code finishes without a panic. The claims are in site/src/rules, and are about the rules alone. What the page draws, what a tap, a drag, a key or a button does, and the browser's storage, address and clipboard are only tested.

**Stairs and lassos**
- A flight counts as rule 1 says (stairs.stet).
- A puzzle counts as solved just when rule 2 says so, and a court's lap does go clockwise (plan.stet and grid.stet).
- The gain round any lasso is the sum of its courts, as in rule 3. The rope follows each side that its courts don't share, once (lasso.stet).
- A lasso's figures are right: the clues inside, the gain along the rope, what's left, and which flights are open (deduction.stet).
- What a taut rope or a mark forces is true of every answer that keeps the flights already set (deduction.stet). A taut rope offers just the flights that it forces (verdict.stet).
- "Met", "broken" and "taut" are used just when rule 4 says, and a taut rope always has flights to offer. Nothing is broken while the flights that are set can lead to an answer. A puzzle is solved just when every court and mark is met (status.stet).

**Puzzles and hints** (puzzle.stet and search.stet)
- Every puzzle that the page can show has just one answer, and there's always a hint until it's solved.
- Hints come in rule 5's order. A right flight or jotting is never blamed.
- No fewer courts than a hint's lasso force a flight, even if they don't touch. Jottings are left aside.
- Following a hint's mark or lasso sets at least one open flight, agrees with the answer, and changes nothing else.

**Jottings**
- Making or rubbing out a jotting changes no flight and no other jotting, and does nothing on a flight that's set (board.stet).
- Any rope's verdict on its jottings is the one in rule 8. It says that there's no way just when there's none, and offers exactly the flights that have the same slope in every way (ways.stet).
- If your flights and the jottings that show are right, a rope never says that there's no way, and all that it offers is right (ways.stet and verdict.stet).

**Saving** (progress.stet and notation.stet)
- A saved board reads back with the same flights and jottings, and its puzzle is begun just when it has either.
- Saving a board leaves the other puzzles alone, and never takes one off the solved list. It adds this puzzle just when the page says that it's solved. That the page says so rightly, and that no two puzzles are saved under one name, are only tested.
- When two copies of the progress are merged, the later of each board stands, and so does the later choice of puzzle. A puzzle is solved just when either copy says so. That the page merges every copy that it meets is only tested.
- In a merge, a board's flights and jottings come from the same copy. This assumes that no copy dates its jottings after their board, which no version of the page does.
- A move counts as later than the board that it was made on, whatever the clock says. Choosing a puzzle changes no board.
- A save in the oldest format brings its wins, and its board for each puzzle that has never been saved in a later one. It never replaces later play.

**Links** (link.stet)
- An empty or a solved board gives the plain link. Any other board's link is at most 200 characters longer, and ends in a letter or digit.
- The link to an unsolved board depends only on which puzzle it is, its flights and its jottings, and not on the clues or the answer.
- The board in a link reads back with exactly the flights and jottings that it was copied from, and is refused if it's cut short. That the link opens the right puzzle, and that a board that's garbled, solved or another puzzle's is refused, are only tested.

The monks' route is checked on every call to be a loop of set flights that gains height and never descends. That check is proved to accept just such loops (circuit.stet).

## What's only tested
The .tests files below are in site/src/tests, and the scripts are in test/.

- **The puzzles.** Each of the 85 can be made and is accepted by the solver, its hints come to an end, and it has a route for the monks. Each keeps its id, clues, marks and answer, and the page's JavaScript grows the same clues and marks.
- **Play.** To test that the page follows the rules, including 6, 7, 9, 10 and 13, two tabs play at random on three puzzles of up to 3 × 3, with jottings, hints, lassos, links, undo, reloads and wins. After each step, both are compared with a plain version of the game (random_play.tests). The games come from fixed seeds.
- **Saving** (rules 10 and 11). A game that's already saved still opens. Some of the random games crash, recovery.tests has the awkward orders, and killed_browser.py kills a real Chromium. Other tests have saves that cross, and storage that's full or damaged.
- **Links.** The button copies the link and changes nothing, and a link that's already been sent keeps its meaning. links.py uses a real Chromium's clipboard, and has it refuse.
- **The drawing.** Each flight is drawn at its own slope, the rope joins up, and nothing crosses a clue. The clues, signs, jottings, offered slopes, sums and monks are the right ones, and no line of a note ends in a plus or a minus.
- **Input.** A tap on a clue, the middle of a flight or a mark acts on that very thing, on crooked boards too, and a flight answers from 11 pixels away on a phone that's 360 wide (aim.tests and looks.py). A pointer with no button down changes nothing, and a player who uses keys always has the focus somewhere.
- **The screen.** The page fits a phone, upright or on its side (screens.tests). For rule 14, scrolling.tests scrolls and touches at random on six screens. For rule 15, pinches.py has up to three fingers land, slide and lift at random on a zoomed page. For rule 16, notes_in_sight.tests scrolls the page and the notes at random on five screens. For rule 17, looks.py compares the buttons' styles, and contrast.py their shapes in forced colors.
- **The bells** that a winner can ring have their notes tested, but no test listens to them.

## Limits
**What can still be lost**
- A move reaches the disk a moment after it's made, so a kill in that moment loses it.
- After a crash, the page shows an older copy for a moment, until the last one comes back. A move in that moment makes the later board, so that one puzzle goes on from the older copy. If the clock was set back across the crash, the recovered board may stand instead, and "/" may need a reload to reach the last puzzle.
- A browser has no lock on its storage, so if two tabs save within a few milliseconds, one save can be overwritten. Its tab saves it again on hearing of the other, unless it has closed by then.
- A move on a link's board, even Start over, replaces your own in every tab (rule 13). The page's warning doesn't mention that another tab's move on that puzzle, or 1,000 moves in this one, then loses yours.
- A damaged link can open without a warning, since it has no checksum. If one of its letters is changed to another from a to p, it opens with that flight changed. If it's cut before its `&b`, or its `&` has become `&amp;`, it opens as a plain link.
- A tab that was left open before an update may still save in an earlier format. One on the oldest doesn't see later progress. Its wins always come along, but its moves do only on puzzles that haven't been played in a later format. One from before the pencil shows no jottings, and its move on a puzzle drops that puzzle's.

**Browsers and screens**
- The page has only been tried in Chromium. Touches are emulated, and no real phone has been tried.
- A very large browser font can make a phone's page scroll sideways.
- On a phone's side that's smaller than 640 × 360, the figures below a hint may need scrolling to.
- In light forced colors, the "+2" in the legend is faint.

## The code
The code calls each lesson or puzzle a *level*.

| In site/src | What it has |
|-|-|
| rules/ | The grid, lassos, jottings, links, the solver and the puzzles, with no vars or views. progress.stet says what the three saved formats are. |
| rules/proofs/ | Why the search finds the smallest lasso, and why a rope needn't try every way to obey its jottings. None of it runs. |
| drawing/ | Geometry, also with no vars or views. layout.stet explains how an impossible building is drawn with no gaps. |
| saves.stet, current.stet, game.stet, hints.stet, finale.stet | The state: what's saved, the open level and any link's board, the moves and Undo, the hint, and what follows a win. |
| pointer.stet, keyboard.stet, commands.stet, focus.stet | The input that changes it. |
| steady_board.stet, notes_in_sight.stet | The scrolling of rules 14 and 16. |
| app.stet, views/ | The markup, with a style sheet beside most views. The three layouts are all in site/style.css. |
| tests/ | The page tests. The scripts that drive Chromium themselves are in test/, at the project's top. |

The puzzles grow from seeds as they're opened. Saved games and links depend on their staying the same, so tests hold their fingerprints.

Of Stet's parts it uses the look, icons, dialog, shortcuts, toasts and extra/undo. It leaves extra/zoomable, since a drag on the board builds stairs and can't also pan, the largest board fits a phone, and a pinch zooms the whole page. A toast says only that a link is copied, since a hint, or a note on a link's board, has to stay until it's acted on. It leaves tooltips, since the legend is always beside the board or one tap away.
