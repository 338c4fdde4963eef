.triumph { border-color: var(--gold) }
.triumph h2 { color: var(--gold); font-size: 1.55rem }
dl { display: grid; grid-template-columns: 1fr 1fr; margin: 0.25rem 0; text-align: center }
dl > div { display: flex; flex-direction: column-reverse }
dt { margin: 0; color: var(--muted-foreground); font-weight: 400 }
dd { margin: 0; font: 500 2.3rem var(--font-heading) }
.choices { display: grid; grid-template-columns: 1fr 1fr; gap: 0.4rem }
.bells { grid-column: 1 / -1 }
