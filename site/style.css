@import "stet/look";

@palette { color: #e6b655; gray: warm }

:root {
  --font-heading: "Iowan Old Style", "Palatino Linotype", Palatino, Georgia, "Liberation Serif", serif;
  --night: #16241f;
  --ink: #14110f;
  --cream: #f7eeda;
  --brass: #e6b655;
  --go: #7fe3a4;
  --stop: #ff7a68;
}

body { background: var(--night); }

.livery-red { --livery: #c2362b; --bright: #ff8d80; }
.livery-blue { --livery: #2563b8; --bright: #8cbcff; }
.livery-green { --livery: #1f7d4d; --bright: #78d9a2; }
.livery-gold { --livery: #b57a00; --bright: #ffc95c; }

.game { height: 100dvh; display: grid; overflow: hidden; background: var(--night); }
.stage { min-height: 0; min-width: 0; }
