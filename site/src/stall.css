.stall { cursor: pointer; outline: none; -webkit-tap-highlight-color: transparent; }
.lacks-room { cursor: not-allowed; }

.bay { fill: transparent; stroke-width: 3; transition: fill 0.15s; }
.lacks-room .bay { fill: rgb(0 0 0 / 0.38); }
.stall:focus-visible .bay { stroke: var(--brass); }
.berth { fill: transparent; stroke: rgb(247 238 218 / 0.16); stroke-width: 2; }
.way-out { fill: none; stroke: rgb(230 182 85 / 0.6); stroke-width: 6; stroke-linecap: round; }

.plate circle { fill: var(--ink); stroke: var(--brass); stroke-width: 3; }
.plate text { fill: var(--cream); font-size: 26px; font-weight: 700; text-anchor: middle; }

.preview { opacity: 0.62; pointer-events: none; }

@media (hover: hover) {
  .stall:not(.lacks-room):hover .bay { fill: rgb(255 226 163 / 0.07); }

  /* The cards after the one under the pointer are those that would move with it. */
  .in-reach:not(.held):hover,
  .in-reach:hover ~ .in-reach:not(.held) { filter: drop-shadow(0 0 7px var(--cream)); }
}

.held { --edge: #ffd34d; --edge-width: 6; filter: drop-shadow(0 0 11px #ffc933); }
