.tag circle, .tag path { fill: var(--ink); stroke: var(--brass); stroke-width: 2; }
.tag text { fill: var(--cream); font-size: 20px; font-weight: 700; text-anchor: middle; }

.booked { pointer-events: none; }
.booked circle { fill: rgb(20 17 15 / 0.75); stroke: var(--brass); stroke-width: 2.5; stroke-dasharray: 6 5.2; }
.due { opacity: 0.75; }
.blocked circle { fill: #7a1810; stroke: var(--stop); stroke-width: 5; stroke-dasharray: none; }

@media (prefers-reduced-motion: no-preference) {
  .blocked circle { animation: alarm 0.7s 6 alternate; }
}

@keyframes alarm { to { stroke: white; } }
