.guidance {
  display: grid;
  place-content: center;
  min-height: 2.9rem;
  margin: 0;
  padding: 0.2rem 1rem;
  border-radius: 0.6rem;
  background: var(--panel);
  line-height: 1.25;
  text-align: center;
}

.complaint { color: var(--stop); }
