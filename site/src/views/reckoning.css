.reckoning { --cord: #8fd8ff; border-color: color-mix(in srgb, var(--cord) 55%, transparent) }
.reckoning.taut { --cord: var(--gold) }
.reckoning.hopeless { --cord: #ff8fa1 }
.reckoning.complete { --cord: #8fe6b8 }

header { display: flex; align-items: center; justify-content: space-between }
dl { display: grid; gap: 0.3rem; margin: 0 }
dl > div { display: flex; align-items: baseline; justify-content: space-between; gap: 1rem }
dl > div:last-child { padding-top: 0.3rem; border-top: 1px solid var(--border) }
dt { margin: 0; color: var(--foreground); font-size: 1em; font-weight: 400 }
dt small { margin-left: 0.6rem; color: var(--muted-foreground) }
.term { white-space: nowrap }
dd { margin: 0; font: 600 1.3rem var(--font-heading) }
.reckoning .verdict { color: var(--cord) }
.verdict.no-way { --cord: #ff8fa1 }

/* On a phone, the verdict and its button go first, where they're in sight along with the board. */
@media (max-width: 56rem) {
  dl { order: 1 }
}

/* On a phone's side, all of it has to fit below a hint. */
@media (max-width: 64rem) and (max-height: 30rem) and (min-aspect-ratio: 3/2) {
  header { margin-block: -0.25rem }
  dl { gap: 0.1rem; line-height: 1.2 }
}
