.traffic { pointer-events: none; }
.steam { fill: white; }

.takings {
  fill: var(--go);
  stroke: var(--ink);
  stroke-width: 8;
  stroke-linejoin: round;
  paint-order: stroke;
  font: 700 58px var(--font-heading);
  text-anchor: middle;
}
