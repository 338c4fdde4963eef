.miniature { width: 100%; height: 19rem; margin-block: -0.5rem -1rem }
.task { color: var(--gold) }

/* On a phone the words come first, so that they're in sight along with the board. */
@media (max-width: 56rem) {
  .miniature { order: 1 }
}
