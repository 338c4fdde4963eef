.clue {
  fill: #fff6e4;
  font: 600 32px var(--font-heading);
  text-anchor: middle;
  dominant-baseline: central;
  transition: fill 0.35s;
}

.clue.met { fill: #a5d9c0 }
.clue.broken { fill: #ffd9d9 }
.fault { fill: none; stroke: #ffb3bf; stroke-width: 2.5; stroke-dasharray: 6 3.42 }

.uphill { fill: var(--ink); stroke: #fff7e2; stroke-width: 2.5; stroke-linejoin: round; paint-order: stroke }
.level { stroke: var(--ink); stroke-width: 3; stroke-linecap: round }

.may-climb { fill: #dbe6ff }
.may-be-level { stroke: #dbe6ff; stroke-width: 4; stroke-linecap: round }

.peak { fill: #f2a72e; stroke: var(--ink); stroke-width: 2 }
.star { fill: #fffbea }
.pit { fill: #4aa3dc; stroke: var(--ink); stroke-width: 2 }
.ledge { fill: #235c9e }
.depths { fill: #0b1230 }
.mark.broken :is(.peak, .pit) { stroke: var(--alarm); stroke-width: 6; stroke-dasharray: 6 3 }

.circling { fill: none; stroke: var(--muted-foreground); stroke-width: 1.5; stroke-linecap: round; stroke-linejoin: round }
.lap .circling { stroke-width: 0.8; opacity: 0.6 }

/* Once the puzzle is solved, the stairs speak for themselves. */
.sign, .lap { transition: opacity 0.6s }
:global(.on-show) .sign, :global(.on-show) .lap { opacity: 0 }
