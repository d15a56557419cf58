.route { pointer-events: none; }
path { fill: none; stroke-linecap: round; stroke-linejoin: round; }
.casing { stroke: rgb(10 30 18 / 0.75); stroke-width: 18; }
.dots { stroke: var(--go); stroke-width: 9; stroke-dasharray: 6 16; }
.head { fill: var(--go); stroke: var(--ink); stroke-width: 3; }

@media (prefers-reduced-motion: no-preference) {
  .dots { animation: march 0.6s linear 8; }
}

@keyframes march { to { stroke-dashoffset: -22; } }
