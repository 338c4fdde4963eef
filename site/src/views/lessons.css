.miniature { width: 100%; height: 19rem; margin-block: -0.5rem -1rem }
.task { color: var(--gold) }

/* On a phone the words come first, so that they're in sight along with the board. */
@media (max-width: 56rem), (max-width: 64rem) and (max-height: 30rem) and (min-aspect-ratio: 3/2) {
  .miniature { order: 1 }
}
