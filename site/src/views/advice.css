.advice { border-color: var(--gold) }
.glow { fill: none; stroke: var(--gold); stroke-width: 5; stroke-linejoin: round; pointer-events: none }
.glow.mistake { stroke: var(--alarm); stroke-width: 6 }

@media (prefers-reduced-motion: no-preference) {
  .glow { animation: pulse 0.8s ease-in-out infinite alternate }
}

@keyframes pulse { to { opacity: 0.45 } }
