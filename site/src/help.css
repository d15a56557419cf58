.help { width: min(42rem, 94vw); max-width: none; padding-bottom: 0; }
h2 { outline: none; }
h3 { margin: 1rem 0 0.2rem; color: var(--brass); font: 700 1.15rem var(--font-heading); }
p { margin: 0 0 0.4rem; }

.example { display: flex; align-items: center; gap: 0.7rem; margin: 0.6rem 0 0; color: var(--faded); text-align: center; }
.example svg { flex: 1; min-width: 0; max-height: 4.2rem; }
.door { stroke: #8a4632; stroke-width: 12; }

/* The way out stays in sight while the rules scroll. */
footer {
  position: sticky;
  bottom: 0;
  display: flex;
  justify-content: end;
  gap: 0.5rem;
  padding: 0.8rem 0;
  background: var(--panel);
}
