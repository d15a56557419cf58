@import "stet/look";

@palette { color: #e6b655; gray: warm }

:root {
  --font-heading: "Iowan Old Style", "Palatino Linotype", Palatino, Georgia, "Liberation Serif", serif;
  --night: #16241f;
  --panel: #0f1815;
  --line: #2b3b34;
  --ink: #14110f;
  --cream: #f7eeda;
  --faded: #a5b3a6;
  --brass: #e6b655;
  --go: #7fe3a4;
  --stop: #ff7a68;
}

body { background: var(--night); }

.livery-red { --livery: #c2362b; --bright: #ff8d80; }
.livery-blue { --livery: #2563b8; --bright: #8cbcff; }
.livery-green { --livery: #1f7d4d; --bright: #78d9a2; }
.livery-gold { --livery: #b57a00; --bright: #ffc95c; }

/* A card that a hint or a way points out, on a track or on the arrival line. */
.suggested { --edge: var(--go); --edge-width: 6; filter: drop-shadow(0 0 9px var(--go)); }

.game {
  display: grid;
  grid-template: "stage masthead" auto "stage panel" minmax(0, 1fr) "guidance panel" auto / minmax(0, 1fr) 18.5rem;
  height: 100dvh;
  overflow: clip;
  background: var(--night);
  color: var(--cream);
}

/* The board's rails run on past its box, so everything else is lifted above them. */
.stage { position: relative; grid-area: stage; min-height: 0; padding: 0.5rem 0.25rem 0; }
.game > :not(.stage, dialog) { z-index: 1; }
.game > .guidance { grid-area: guidance; margin: 0 0.75rem 0.75rem; }

.masthead, .panel { padding: 1rem 1.1rem; border-left: 1px solid var(--line); background: var(--panel); }
.masthead { grid-area: masthead; padding-bottom: 0; }
.masthead h1 { margin: 0; color: var(--brass); font-size: 1.7rem; line-height: 1.1; }
.masthead p { margin: 0.2rem 0 0; color: var(--faded); }
.panel { grid-area: panel; display: flex; flex-direction: column; gap: 1rem; overflow-y: auto; }

.tools { display: flex; flex-wrap: wrap; gap: 0.5rem; }
.tools button { flex: auto; min-height: 2.6rem; }
.tools :is(.call, .ask) { flex-basis: 100%; }

.menu { display: grid; grid-template-columns: auto auto max-content; gap: 0.5rem; margin-top: auto; }
.auto-call { grid-column: 1 / -1; justify-self: end; }

dialog { border: 1px solid var(--line); background: var(--panel); color: var(--cream); }
dialog h2 { color: var(--brass); font: 700 1.7rem var(--font-heading); }

@media (orientation: landscape) and (max-height: 30rem) {
  .game { grid-template-columns: minmax(0, 1fr) 16.5rem; }
  .masthead h1 { font-size: 1.25rem; }
  .game > .guidance { min-height: 2.3rem; margin-bottom: 0.3rem; font-size: 0.8rem; }
}

/* On a tall screen the board is turned on its side, with the clock above it and the tools below. */
@media (orientation: portrait) {
  .game {
    grid-template:
      "masthead score" auto
      "timetable timetable" auto
      "stage stage" minmax(22rem, calc(100svh - 14.5rem))
      "guidance guidance" auto
      "tools tools" auto
      "departures departures" auto
      "menu menu" auto / minmax(0, 1fr) auto;
    height: auto;
    min-height: 100dvh;
  }

  .panel { display: contents; }
  .masthead, .panel > * { z-index: 1; margin: 0; padding: 0.4rem 0.75rem; border: 0; background: var(--panel); }
  .masthead h1 { font-size: 1.25rem; }
  .masthead p { margin: 0; font-size: 0.8rem; }
  .stage { padding: 0; }
  .game > .guidance { margin: 0; padding-inline: 0.5rem; border-radius: 0; font-size: 0.8rem; }

  .score { grid-area: score; }
  .timetable { grid-area: timetable; }
  .departures { grid-area: departures; }
  .menu { grid-area: menu; padding-bottom: 1rem; }
  .tools { grid-area: tools; flex-wrap: nowrap; gap: 0.35rem; }
  .tools button, .tools :is(.call, .ask) { flex: auto; padding-inline: 0.3rem; white-space: nowrap; }
}

/* Without their icons, the four tools fit in one row on a phone. */
@media (orientation: portrait) and (max-width: 30rem) {
  .tools button { gap: 0.25rem; font-size: 0.8rem; }
  .tools svg { display: none; }
}

/* They don't fit in one row here. */
@media (orientation: portrait) and (max-width: 22rem) {
  .tools { flex-wrap: wrap; }
  .tools .call { flex-basis: 100%; }
}
