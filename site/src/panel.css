section { display: grid; gap: 0.4rem; align-content: start; }
p { margin: 0; }

h2 {
  display: flex;
  justify-content: space-between;
  margin: 0;
  color: var(--faded);
  font: 600 0.75rem var(--font-sans);
  letter-spacing: 0.1em;
  text-transform: uppercase;
}

p b { font: 700 2.6rem / 1 var(--font-heading); font-variant-numeric: lining-nums tabular-nums; }
.remark { color: var(--faded); font-size: 0.85rem; }

.timetable { --lamp: var(--brass); }
.timetable.urgent { --lamp: var(--stop); }
.turns b { color: var(--lamp); }
.pips { display: flex; gap: 2px; }
.pips i { flex: 1; height: 0.5rem; border-radius: 2px; background: var(--line); transition: background 0.3s; }
.pips .lit { background: var(--lamp); }

.call b { color: var(--brass); }

.hint.lit { color: var(--go); }
.hint[aria-pressed="true"], .call.lit { box-shadow: inset 0 0 0 2px var(--go); }

ul { display: grid; grid-template-columns: repeat(3, 1fr); gap: 0.35rem; margin: 0; padding: 0; }

li {
  display: grid;
  margin: 0;
  padding: 0.3rem 0;
  border: 1px dashed var(--line);
  border-radius: 0.35rem;
  color: var(--bright);
  line-height: 1.2;
  text-align: center;
  transition: background 0.5s;
}

li small { color: var(--faded); }
li.gone { border: 1px solid var(--livery); background: var(--livery); }
li.gone, li.gone small { color: white; }

.score { grid-auto-flow: column; align-items: baseline; justify-content: space-between; }

@media (orientation: portrait) {
  p b { font-size: 1.5rem; }
  .score { grid-auto-flow: row; justify-items: end; gap: 0; }
  .timetable { display: flex; align-items: center; gap: 0.5rem; padding-top: 0; white-space: nowrap; }
  .pips { flex: 1; gap: 1px; }
  .remark { display: none; }
}
