.rope { --cord: #8fd8ff; pointer-events: none }
.rope.taut { --cord: var(--gold) }
.rope.hopeless { --cord: var(--alarm) }
.rope.complete { --cord: #8fe6b8 }

.strand { fill: none; stroke: var(--cord); stroke-width: 4; stroke-linecap: round; stroke-dasharray: 5 7 }
.taut .strand { stroke-dasharray: none }
.awaited { fill: #fff; fill-opacity: 0.16; stroke: var(--cord); stroke-width: 1.6 }
.direction { fill: var(--cord); stroke: var(--floor); stroke-width: 1.5 }
.count circle { fill: var(--cord) }
.count text { fill: #14162e; font-size: 11.5px; font-weight: 700; text-anchor: middle; dominant-baseline: central }

/* What the jottings settle. The rope itself stays slack. */
.awaited.settled { fill: #14162e; fill-opacity: 1; stroke: var(--gold); stroke-width: 2; stroke-linejoin: round }
.plate { fill: #14162e }
.offer { fill: var(--gold) }
