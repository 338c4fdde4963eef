# Reviews

## 2027-01-09, second review, at fc7647f
It looked where the review below didn't, in the released site in Chromium, with a mouse, keys and emulated touch. It found one small bug, and a new way into the one below, which is still open.

### Bug, wider than reported below: on a scrolled phone, a drag lassos the wrong courts
**Input.** At 412 × 915, open `?puzzle=labyrinth-3`, tap court 1, 1, and scroll to the foot of the page (303 pixels). Drag a finger straight from court 6, 1 to court 6, 4. There's no hint and no link.

**Right answer.** A lasso round courts 6, 1 to 6, 4, since README.md says "Drag across courts … to lasso them". The same drag does that when the page isn't scrolled.

**What it did.** The board jumped 51 pixels down in the middle of the drag. The lasso had five courts: 6, 1 and 6, 2, and then **5, 2 to 5, 4**. A fix for just a hint or a link's note would miss this.

### Bug, small: on a small laptop, the first lesson's hint appears out of sight
**Input.** At 1280 × 600, open "/" in a fresh browser. Lesson 1's instructions are cut off, so turn the wheel one notch over them to read the rest. Press Hint.

**Right answer.** The hint's words, the lasso's sums and "Set those 4 flights" come into sight, as they do when the notes aren't scrolled. README.md says that Hint "shows what to do next".

**What it did.** The rope was drawn, but the notes looked just as before, apart from their scroll bar. The hint and the sums were **wholly above the top of the window**, and a second press of Hint changed nothing. The player has to guess to scroll up. A lasso made by clicking the court hides its sums in the same way. It also happens at 1366 × 625 and 1366 × 650, but not at 1366 × 660, where the lesson fits.

### Gaps for the owner to decide
- **A pinch on the board sets flights, and doesn't zoom.** At 360 × 740 in Labyrinth 2, put fingers on landings 4, 4 and 4, 5, and spread them 95 pixels each way. The flights east from 4, 5 and 4, 6 now climb east. It's deliberate that a second finger takes over, but someone who only wants a closer look changes their board. Should two fingers build nothing?
- **In high contrast (forced colors), solved, begun and new puzzles look alike** in the list. Only each wing's count, and a screen reader's labels, tell of progress.
- **With the browser's font at 24 pixels, a phone's page overflows sideways.** Labyrinth 20 is 401 pixels wide at 360 × 740.

### Tried, and found right
- The finale on all 85 levels, against separate code: the route never descends or meets itself, and has the length and gain that the page gives. The bells ring once for each flight gained, and stop at the next level.
- No puzzle's clues repeat another's, even turned, mirrored or negated. No hint's lasso is larger than the list says. Each level opened in about 0.1 s or less, and each hint came within 50 ms.
- 240 unsteady drags along crooked 6 × 6 boards, by mouse and finger. A tap on every place of one such board with fingertips up to 50 pixels wide, and a finger that rests before it drags.
- Double clicks and taps on a level in the list, on a winning button and on "On to". A click behind a dialog. Shortcuts with nothing focused, with capitals, and on a Cyrillic keyboard.
- A tab that's frozen, or comes back by Back, after another tab's moves. Two tabs that each make 30 quick moves at once on different levels. Clocks that are decades out, storage that's cleared during play, and blocked storage, which the page warns of.
- README.md's gaps after a crash are as brief as it says. A kill straight after a move lost that move, and one 50 ms later lost nothing. The older copy showed for under 0.1 s.
- About 3,200 random actions in real time, with 92 wins, keys in the middle of drags, and a phone that's turned. Nothing panicked.

## 2027-01-09, at 776e8fe
One bug, seen in the released site in Chromium, with emulated touch.

### Bug: on a phone that's scrolled down, a drag sets the wrong flights
**Input.** At 412 × 915, open `?puzzle=labyrinth-1`, press Hint, and scroll to the foot of the page (160 pixels). Drag a finger south along one flight, from landing 5, 3 to landing 6, 3.

**Right answer.** The flight south from landing 5, 3 climbs south, and nothing else changes, since README.md says that walkways "climb as you go". The same drag does just that when the page isn't scrolled.

**What it did.** The board jumped 132 pixels down under the finger, in the middle of the drag. The dragged flight was set to climb **north**. Two flights that weren't dragged along were set too: south from 4, 3 climbs north, and south from 3, 3 climbs south. Nothing says so. Undo takes them back, if the player notices.

It also happens on the first move on a link's board, with no hint. Each of these is scrolled to the foot of the page, and is right when it isn't:
- At 360 × 740, set the flight east from landing 2, 1 in Lesson 4, and open `?puzzle=lesson-4&b=4baamaaa`. Drag from landing 1, 3 to 2, 3 and on to 2, 1. South from 1, 3 should climb south, and both bottom flights west. Instead it climbs north, the bottom stays open, and both top flights climb west, which **reverses the flight that the link brought**.
- At 412 × 915, open a link to Labyrinth 1 that has just the flight east from landing 1, 1. Drag from landing 7, 1 to 7, 7. All six flights should climb east, and only the first is set.

A scrolled page with no hint and no link's note took a drag correctly.

### Gaps for the owner to decide
- **One move on a link's board can cost the player their own.** Set two flights in Lesson 4, open the link above in a second tab, tap a flight, and reload. The two flights are gone for good. The first tab is no refuge: it changes to the link's board at that tap, with nothing to undo. Start over on the link's board, and then a reload, loses them too. README.md names this gap, but the page says only that "Undo can still go back to that", and not that a reload or a change of level ends it. Should the player's board be kept, or the warning say so?
- **Undo keeps only 1,000 steps,** which rule 7 doesn't say. After 999 taps on a link's board, Undo reached the player's own. After 1,001 it didn't.
- **A damaged link can open with no warning.** With `b=4baamaaa` changed to `b=4caamaaa`, the first flight climbs the other way. A link that's cut before its `&b`, or whose `&` has become `&amp;`, opens the puzzle without its board, and says nothing.

### Tried, and found right
- All 85 levels, against a separate solver: each has one answer, and hints lead to it from a random board, with or without mistakes (2,791 hints).
- A random link on each level, with hidden jottings. It opened exactly, and copied back the same through the real clipboard. Each solved board gave the plain link.
- 850 random lassos, against a separate reckoning of the figures, the verdict and the offered slopes. Also each court's met or broken, on those 85 boards.
- A link cut at each of its last 12 characters, and links with stray, badly escaped or 30,000 letters.
- Back and Forward across a link, a first move by keys, shortcuts behind a dialog, full storage, and a browser killed after a move on a link's board.
- 21 window sizes from 280 to 1280 wide, with no sideways overflow, and the ticket's case 7 by eye.
