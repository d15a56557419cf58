.guidance {
  display: flex;
  align-items: center;
  justify-content: center;
  gap: 0.8rem;
  min-height: 2.9rem;
  margin: 0;
  padding: 0.2rem 1rem;
  border-radius: 0.6rem;
  background: var(--panel);
  line-height: 1.25;
  text-align: center;
}

p { margin: 0; }
button { flex: none; }
.complaint { color: var(--stop); }
