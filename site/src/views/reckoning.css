.reckoning { --cord: #8fd8ff; border-color: color-mix(in srgb, var(--cord) 55%, transparent) }
.reckoning.taut { --cord: var(--gold) }
.reckoning.hopeless { --cord: #ff8fa1 }
.reckoning.complete { --cord: #8fe6b8 }

header { display: flex; align-items: center; justify-content: space-between }
dl { display: grid; gap: 0.3rem; margin: 0 }
dl > div { display: flex; align-items: baseline; justify-content: space-between; gap: 1rem }
dl > div:last-child { padding-top: 0.3rem; border-top: 1px solid var(--border) }
dt { margin: 0; color: var(--foreground); font-size: 1em; font-weight: 400 }
dt small { margin-left: 0.6rem; color: var(--muted-foreground) }
.term { white-space: nowrap }
dd { margin: 0; font: 600 1.3rem var(--font-heading) }
.reckoning .verdict { color: var(--cord) }
.verdict.no-way { --cord: #ff8fa1 }
