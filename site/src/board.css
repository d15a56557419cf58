svg { display: block; width: 100%; height: 100%; overflow: visible; user-select: none; }

.berth { fill: none; stroke: rgb(247 238 218 / 0.13); stroke-width: 2; }

.plate circle { fill: var(--ink); stroke: var(--brass); stroke-width: 3; }
.plate text { fill: var(--cream); font-size: 26px; font-weight: 700; text-anchor: middle; }
