@import "stet/look";

@palette { color: #f2b84b; gray: cool }

:root {
  --font-heading: "Iowan Old Style", "Palatino Linotype", Palatino, "Liberation Serif", serif;
  --font-size: 15px;
  --radius: 10px;

  --stone: #f3e0c3;
  --sunlit-wall: #dd8a70;
  --shaded-wall: #9c4f68;
  --floor: #353a72;
  --garden: #2d6b66;
  --ruin: #8e2440;
  --ink: #3a1f45;
  --gold: #f7c55c;
  --alarm: #ff4d6a;
}

/* It's always dusk here, so the look's surfaces take their colors from the sky. */
.page {
  --background: #14162e;
  --card: #202347;
  --popover: #202347;
  --secondary: #2b2f5a;
  --muted: #2b2f5a;
  --accent: #363b6e;
  --border: #3b4076;
  --foreground: #f6eedf;
  --muted-foreground: #b9bbdc;
}

html { background: linear-gradient(#12142c, #23234f 50%, #4a2f60 85%, #6d3c62) #14162e }
body { min-height: 100dvh; background: none }

.page { display: grid; grid-template-rows: auto 1fr; max-width: 88rem; height: 100dvh; min-height: 34rem; margin: auto; background: none }
.page > header { display: flex; align-items: center; gap: 0.5rem; padding: 0.9rem 1.5rem }
h1 { margin: 0 auto 0 0; font-size: 1.6rem; font-weight: 500 }
.copy-link span { display: none }

main {
  display: grid;
  grid-template: "stage panel" minmax(0, 1fr) "tools panel" auto / minmax(0, 1fr) 23rem;
  gap: 0.75rem 2rem;
  min-height: 0;
  padding: 0 1.5rem 1.25rem;
}

.stage { grid-area: stage; display: grid; place-items: center; grid-template: minmax(0, 1fr) / minmax(0, 1fr) }
.board { width: 100%; height: 100%; overflow: visible; user-select: none; -webkit-user-select: none; -webkit-tap-highlight-color: transparent }
.board:not(:focus-visible) { outline: none }
.board.playable { touch-action: pinch-zoom }
.tools { grid-area: tools; display: flex; justify-content: center; gap: 0.5rem; container: tools / inline-size }
.tools [aria-pressed="true"] { background: var(--gold); color: var(--ink) }

aside { grid-area: panel; display: flex; flex-direction: column; gap: 0.75rem; overflow-y: auto }

.announced { display: contents }

.note {
  display: grid;
  gap: 0.65rem;
  padding: 1rem 1.15rem;
  border: 1px solid var(--border);
  border-radius: 14px;
  background: rgb(22 24 52 / 0.88);
}

.note h2 { margin: 0; font: 500 1.3rem var(--font-heading) }
.note p { margin: 0; line-height: 1.5 }

/* The page has three layouts. Every rule that depends on which it has is below, and not in a view's
   own sheet, so that those which have to change together are side by side.

   Layout           Tools             Notes             When
   Wide             below the board   beside it         wider than 56rem
   Narrow           below the board   below the tools   up to 56rem
   A phone's side   beside the board  beside it         short and much wider than tall

   A screen is always wide or narrow, so those two blocks must have the same limit, and so must
   `narrow_screen` in steady_board.stet. A phone's side is also one or the other, and the last
   block overrides them. */

/* Wide. The rules above have already laid it out. */
@media (width > 56rem) {
  /* In a window that's too short for the page, the notes stay inside it as the page scrolls. */
  aside { position: sticky; top: 0; max-height: calc(100dvh - 5rem) }

  /* A phone's side has no room for these words, so this height must be at least that one's. */
  @media (height > 30rem) {
    .copy-link { width: auto; padding-inline: 0.75rem }
    .copy-link span { display: inline }
  }
}

/* Narrow. The page scrolls, and as the notes come and go, the board mustn't be moved by a scroll
   bar, by the browser's following a note, or by a shorter page. steady_board.stet sets
   --least-height. */
@media (max-width: 56rem) {
  html { overflow-y: scroll; overflow-anchor: none }
  .page { height: auto; min-height: max(34rem, var(--least-height)) }
  .page > header { gap: 0.2rem; padding: 0.5rem 0.5rem 0.25rem 0.75rem }
  h1 { font-size: 1.15rem; line-height: 1.1 }

  main {
    grid-template: "stage" min(100vw - 1rem, 58dvh) "tools" auto "panel" auto / minmax(0, 1fr);
    align-content: start;
    gap: 0.5rem;
    padding: 0 0.5rem 1rem;
  }

  .tools { gap: 0.3rem }
  .tools button { flex: 1 1 auto; max-width: 9rem; min-height: 2.6rem; padding-inline: 0.3rem }
  aside { gap: 0.5rem; width: min(100%, 38rem); margin-inline: auto }
  .note { gap: 0.45rem; padding: 0.7rem 0.9rem }

  /* A lesson's words, and a rope's verdict and button, go first, to be in sight with the board. */
  .miniature, .reckoning dl { order: 1 }

  /* Each line here scrolls more of the board out of sight at the foot of the page. */
  .link-note.note p { line-height: 1.25 }

  /* In the narrowest headers, the buttons would push the title onto a third line. */
  @media (max-width: 22rem) {
    h1 { font-size: 0.9rem }
    #choose svg { display: none }
  }
}

/* A phone's side. The board takes the height, and the header is only as wide as the board. */
@media (max-width: 64rem) and (max-height: 30rem) and (min-aspect-ratio: 3/2) {
  html { overflow-y: visible }

  .page {
    grid-template: "header tools" auto "stage panel" minmax(0, 1fr) / min(52vw, max(19rem, 100dvh - 3.5rem)) minmax(0, 1fr);
    gap: 0.25rem 0.5rem;
    height: 100dvh;
    min-height: 0;
    padding: 0.25rem 0.5rem;
  }

  .page > header { grid-area: header; gap: 0.2rem; padding: 0 }
  h1 { font-size: 0.9rem; line-height: 1.1 }
  #choose svg { display: none }
  main { display: contents }
  .tools { align-items: center; gap: 0.3rem }
  .tools button { flex: 1 1 auto; max-width: none; padding-inline: 0.3rem }
  aside { gap: 0.25rem; width: auto; max-height: none; margin: 0 }
  .note { gap: 0.25rem; padding: 0.4rem 0.75rem }
  .note p { line-height: 1.3 }

  /* A lesson or the legend scrolls by itself, so that a new hint never appears out of sight above it. */
  aside > .note { min-height: 5rem; overflow-y: auto }
  .miniature { order: 1 }

  /* All of a lasso's note has to fit below a hint. */
  .reckoning header { margin-block: -0.25rem }
  .reckoning dl { gap: 0.1rem; line-height: 1.2 }
}

/* Five tools fit across a phone only with their icons above their names. */
@container tools (max-width: 31rem) {
  .tools button { flex-direction: column; gap: 0; min-width: 2.4rem; padding: 0; font-size: 0.85rem; line-height: 1.2 }
}
