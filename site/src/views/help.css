.legend { display: grid; gap: 0.7rem; align-content: start; margin: 0; padding: 0; list-style: none }
li { display: grid; grid-template-columns: 2.3rem 1fr; gap: 0.8rem; align-items: center; margin: 0; line-height: 1.35 }
li svg { width: 2.3rem; height: 2.3rem }
rect { fill: var(--stone) }
rect.open { fill: #565b9c }
text { fill: var(--foreground); font: 600 17px var(--font-heading); text-anchor: middle; dominant-baseline: central }
.cord { fill: none; stroke-linecap: round; stroke: #8fd8ff; stroke-width: 3; stroke-dasharray: 3 5.5 }

.help { width: min(48rem, 100vw - 1rem); max-width: none }
.halves { display: grid; grid-template-columns: repeat(auto-fit, minmax(16rem, 1fr)); gap: 1.25rem 2.5rem }
h3 { margin: 0 0 0.25rem; font: 500 1.15rem var(--font-heading) }
.legend + h3 { margin-top: 1rem }
.help p { margin: 0 0 1rem }
.help > p { margin-top: 0.5rem }
