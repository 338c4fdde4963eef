.book { width: min(38rem, 100vw - 1rem); max-width: none }
section { margin-top: 1rem }
h3 { display: flex; flex-wrap: wrap; align-items: baseline; gap: 0 0.6rem; margin: 0 0 0.45rem; font: 500 1.15rem var(--font-heading) }
h3 small, .score { color: var(--muted-foreground); font: 400 0.85rem var(--font-sans) }
.score { margin-left: auto }

.levels { display: grid; grid-template-columns: repeat(10, 1fr); gap: 0.3rem }
.levels button { min-width: 0; padding-inline: 0 }
.levels .begun { box-shadow: inset 0 -3px var(--sunlit-wall) }
.levels .solved { background: var(--gold); color: var(--ink) }

/* The outline is left to the focus. */
.levels [aria-current="true"] { border: 2px solid var(--foreground); font-weight: 700 }
.levels .solved[aria-current="true"] { box-shadow: inset 0 0 0 2px var(--card) }

/* Forced colors drop fills and shadows but keep borders, so those draw a bar and a tick. */
@media (forced-colors: active) {
  .levels .begun { position: relative }
  .levels .begun::after { content: ""; position: absolute; inset: auto 20% 2px; border-bottom: 3px solid }
  .levels .solved { gap: 0.35rem }
  .levels .solved::after { content: ""; width: 7px; height: 13px; margin-top: -3px; border: solid; border-width: 0 3px 3px 0; rotate: 45deg }

  /* The look lets the current one keep the page's colors, which may not stand out. */
  .book .levels [aria-current="true"] { border-color: Highlight; background: Highlight; color: HighlightText; box-shadow: none }
}

@media (max-width: 32rem) {
  .levels { grid-template-columns: repeat(5, 1fr) }
}
