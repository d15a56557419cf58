fieldset { display: grid; gap: 0.5rem; margin: 0; padding: 0; border: 0; }

.shift {
  display: flex;
  align-items: center;
  gap: 0.8rem;
  padding: 0.7rem 0.9rem;
  border: 1px solid var(--line);
  border-radius: 0.6rem;
  cursor: pointer;
}

.shift:has(:checked) { border-color: var(--brass); background: rgb(230 182 85 / 0.08); }
.summary { display: grid; flex: 1; }
.summary b { font: 700 1.2rem var(--font-heading); }
.summary small { color: var(--faded); }
.best { color: var(--brass); white-space: nowrap; }

.deal { display: flex; align-items: end; gap: 0.5rem; }
.deal label { flex: 1; }
