.monks { animation: appear 0.7s }
.carpet { fill: none; stroke: #c2263f; stroke-width: 12; opacity: 0.5 }
.robe { fill: #3a1f45; stroke: #f8e8cc; stroke-width: 0.7; stroke-linejoin: round }
.face { fill: #f0bf98 }
.cord { fill: none; stroke: var(--gold); stroke-width: 1.1 }
.lamplight { fill: #ffb43c; opacity: 0.3 }
.halo { fill: #ffc14d; opacity: 0.45 }
.lamp { fill: #fffbe0; stroke: #e08a1e; stroke-width: 0.8 }

@keyframes appear { from { opacity: 0 } }
