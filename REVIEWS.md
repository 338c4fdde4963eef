# Reviews

## 2027-01-09, at 776e8fe
One bug, seen in the released site in Chromium, with emulated touch.

### Bug: on a phone that's scrolled down, a drag sets the wrong flights
**Input.** At 412 × 915, open `?puzzle=labyrinth-1`, press Hint, and scroll to the foot of the page (160 pixels). Drag a finger south along one flight, from landing 5, 3 to landing 6, 3.

**Right answer.** The flight south from landing 5, 3 climbs south, and nothing else changes, since README.md says that walkways "climb as you go". The same drag does just that when the page isn't scrolled.

**What it did.** The board jumped 132 pixels down under the finger, in the middle of the drag. The dragged flight was set to climb **north**. Two flights that weren't dragged along were set too: south from 4, 3 climbs north, and south from 3, 3 climbs south. Nothing says so. Undo takes them back, if the player notices.

It also happens on the first move on a link's board, with no hint. Each of these is scrolled to the foot of the page, and is right when it isn't:
- At 360 × 740, set the flight east from landing 2, 1 in Lesson 4, and open `?puzzle=lesson-4&b=4baamaaa`. Drag from landing 1, 3 to 2, 3 and on to 2, 1. South from 1, 3 should climb south, and both bottom flights west. Instead it climbs north, the bottom stays open, and both top flights climb west, which **reverses the flight that the link brought**.
- At 412 × 915, open a link to Labyrinth 1 that has just the flight east from landing 1, 1. Drag from landing 7, 1 to 7, 7. All six flights should climb east, and only the first is set.

A scrolled page with no hint and no link's note took a drag correctly.

### Gaps for the owner to decide
- **One move on a link's board can cost the player their own.** Set two flights in Lesson 4, open the link above in a second tab, tap a flight, and reload. The two flights are gone for good. The first tab is no refuge: it changes to the link's board at that tap, with nothing to undo. Start over on the link's board, and then a reload, loses them too. README.md names this gap, but the page says only that "Undo can still go back to that", and not that a reload or a change of level ends it. Should the player's board be kept, or the warning say so?
- **Undo keeps only 1,000 steps,** which rule 7 doesn't say. After 999 taps on a link's board, Undo reached the player's own. After 1,001 it didn't.
- **A damaged link can open with no warning.** With `b=4baamaaa` changed to `b=4caamaaa`, the first flight climbs the other way. A link that's cut before its `&b`, or whose `&` has become `&amp;`, opens the puzzle without its board, and says nothing.

### Tried, and found right
- All 85 levels, against a separate solver: each has one answer, and hints lead to it from a random board, with or without mistakes (2,791 hints).
- A random link on each level, with hidden jottings. It opened exactly, and copied back the same through the real clipboard. Each solved board gave the plain link.
- 850 random lassos, against a separate reckoning of the figures, the verdict and the offered slopes. Also each court's met or broken, on those 85 boards.
- A link cut at each of its last 12 characters, and links with stray, badly escaped or 30,000 letters.
- Back and Forward across a link, a first move by keys, shortcuts behind a dialog, full storage, and a browser killed after a move on a link's board.
- 21 window sizes from 280 to 1280 wide, with no sideways overflow, and the ticket's case 7 by eye.
