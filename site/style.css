@import "stet/look";

@palette { color: #e6b655; gray: warm }

:root {
  --font-heading: "Iowan Old Style", "Palatino Linotype", Palatino, Georgia, "Liberation Serif", serif;
  --night: #16241f;
  --panel: #0f1815;
  --line: #2b3b34;
  --ink: #14110f;
  --cream: #f7eeda;
  --faded: #a5b3a6;
  --brass: #e6b655;
  --go: #7fe3a4;
  --stop: #ff7a68;
}

body { background: var(--night); }

.livery-red { --livery: #c2362b; --bright: #ff8d80; }
.livery-blue { --livery: #2563b8; --bright: #8cbcff; }
.livery-green { --livery: #1f7d4d; --bright: #78d9a2; }
.livery-gold { --livery: #b57a00; --bright: #ffc95c; }

.game {
  display: grid;
  grid-template: "stage masthead" auto "stage panel" minmax(0, 1fr) "guidance panel" auto / minmax(0, 1fr) 18.5rem;
  height: 100dvh;
  overflow: hidden;
  background: var(--night);
  color: var(--cream);
}

/* The board's rails run on past its box, so everything else is lifted above them. */
.stage { position: relative; grid-area: stage; min-height: 0; padding: 0.5rem 0.25rem 0; }
.game > :not(.stage, dialog) { z-index: 1; }
.game > .guidance { grid-area: guidance; margin: 0 0.75rem 0.75rem; }

.masthead, .panel { padding: 1rem 1.1rem; border-left: 1px solid var(--line); background: var(--panel); }
.masthead { grid-area: masthead; padding-bottom: 0; }
.masthead h1 { margin: 0; color: var(--brass); font-size: 1.7rem; line-height: 1.1; }
.masthead p { margin: 0.2rem 0 0; color: var(--faded); }
.panel { grid-area: panel; display: flex; flex-direction: column; gap: 1rem; overflow-y: auto; }

.tools { display: flex; flex-wrap: wrap; gap: 0.5rem; }
.tools button { flex: auto; min-height: 2.6rem; }
.tools .call { flex-basis: 100%; }

.menu { display: flex; gap: 0.5rem; margin-top: auto; }
.menu button { flex: auto; }

dialog { border: 1px solid var(--line); background: var(--panel); color: var(--cream); }
dialog h2 { color: var(--brass); font-size: 1.7rem; }
