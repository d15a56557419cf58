.ending {
  --tone: var(--stop);
  position: absolute;
  inset: 0;
  display: grid;
  gap: 0.8rem;
  width: min(27rem, 94%);
  height: fit-content;
  max-height: 100%;
  margin: auto;
  padding: 1.4rem;
  overflow-y: auto;
  border: 3px double var(--tone);
  border-radius: 0.9rem;
  background: var(--panel);
  outline: none;
  box-shadow: 0 1rem 4rem black;
  text-align: center;
}

.cleared { --tone: var(--brass); }
h2 { margin: 0; color: var(--tone); font: 700 2.1rem var(--font-heading); }
p { margin: 0; }
.record { color: var(--go); }
.uncounted, .answer { color: var(--brass); }

dl { display: grid; grid-template-columns: 1fr auto; gap: 0.25rem 0; width: 15rem; margin: 0 auto; }
dt { color: var(--faded); font: inherit; text-align: left; }
dd { margin: 0; font-variant-numeric: tabular-nums; text-align: right; }
.total { padding-top: 0.3rem; border-top: 1px solid var(--line); color: var(--cream); font-size: 1.3rem; font-weight: 700; }

.choices { display: flex; flex-wrap: wrap; justify-content: center; gap: 0.5rem; }

@media (prefers-reduced-motion: no-preference) {
  .ending { animation: rise 0.4s ease-out; }
}

@keyframes rise { from { opacity: 0; translate: 0 1.5rem; } }
