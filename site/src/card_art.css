.face { fill: var(--cream); stroke: var(--edge, var(--ink)); stroke-width: var(--edge-width, 2); }
.nose, .van { fill: var(--livery); }
.wheel { fill: var(--cream); stroke: var(--ink); stroke-width: 3.5; }
.frame { stroke: var(--ink); stroke-width: 3; stroke-linecap: round; }

text { fill: white; font-weight: 700; text-anchor: middle; }
.numeral { font-size: 30px; }
.suit { font-size: 20px; }
.load { font-size: 18px; letter-spacing: -0.5px; }
.load tspan { font-size: 32px; }

.locomotive .face { fill: var(--livery); }
.engine { fill: var(--cream); }
.engine circle { stroke: var(--livery); stroke-width: 1.5; }
.window { fill: var(--livery); }
.headlamp { fill: #ffe97a; stroke: var(--ink); stroke-width: 3; stroke-linejoin: round; paint-order: stroke; }
