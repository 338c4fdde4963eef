.monks { animation: appear 0.7s }
.footprints { fill: none; stroke: #a3203c; stroke-width: 4; stroke-linecap: round; stroke-dasharray: 0 9; opacity: 0.75 }
.robe { fill: #b82844; stroke: #47132d; stroke-width: 0.9; stroke-linejoin: round }
.face { fill: #f0bf98 }
.cord { fill: none; stroke: var(--gold); stroke-width: 1.1 }
.lamplight { fill: #ffb43c; opacity: 0.3 }
.halo { fill: #ffc14d; opacity: 0.45 }
.lamp { fill: #fffbe0; stroke: #e08a1e; stroke-width: 0.8 }

@keyframes appear { from { opacity: 0 } }
