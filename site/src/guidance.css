.guidance {
  container-type: inline-size;
  display: grid;
  align-items: center;
  min-height: 2.9rem;
  margin: 0;
  padding: 0.2rem 1rem;
  border-radius: 0.6rem;
  background: var(--panel);
  line-height: 1.25;
  text-align: center;
}

/* An unseen copy of the longest warning and the longest hint keeps room for both, at any width and
   in any font. So what's said here never changes this box's height, and never moves the board. */
.guidance::before {
  content:
    "There's no room for the next arrival on track 8 or track 8 or track 8 or track 8. Make some, or the yard will jam.\A"
    "To send out the green 1–4 train, move 4 cards from track 8 to 8, then 4 cards from track 8 to 8, then 4 cards from track 8 to 8, then 4 cards from track 8 to 8.";
  white-space: pre-line;
  visibility: hidden;
}

.guidance::before, .contents { grid-area: 1 / 1; }
.contents { display: grid; grid-template-columns: auto auto; align-items: center; justify-content: center; }
.choices { display: flex; gap: 0.35rem; }
.choices:has(button) { margin-left: 0.6rem; }

/* "Next step" stays under the finger, however the texts beside it change. */
.stepping { grid-template-columns: minmax(0, 50rem) auto; }

p { margin: 0; }
/* A full 2rem is a hair taller than the two small lines that are kept for it. */
button { flex: none; min-height: 1.99rem; }
.warning { color: var(--brass); }
.complaint { color: var(--stop); }

/* An offer with a caveat has three buttons. If it's a tight fit, it spills into the margins. */
.contents:has(.caveat) { height: 0; min-height: 100%; align-content: center; }
.contents:has(.caveat) button { padding-inline: 0.3rem; }
.caveat, p:has(+ .caveat) { display: inline; }

/* Where there's little width, the warning has all of it, and the buttons go beside the second text. */
@container (max-width: 40rem) {
  [role="status"] { display: grid; grid-area: 1 / 1 / 4 / 3; grid-template: subgrid / subgrid; align-items: center; }
  p { grid-area: 2 / 1; }
  .warning { grid-area: 1 / 1 / 2 / 3; }
  .contents:has(.caveat) { grid-template-columns: 1fr auto; line-height: 1.1; }
  .caveat { grid-area: 3 / 1 / 4 / 3; }
  .choices { grid-area: 2 / 2; }
  .stepping, .stepping .choices { align-self: end; }
}
