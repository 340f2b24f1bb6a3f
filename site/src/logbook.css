h3 { padding: 0 0.4rem 0.15rem; font-size: 1rem; }

button, .not-seen {
  display: grid;
  grid-template-columns: 3rem 1fr 6.2rem;
  align-items: center;
  gap: 0.4rem;
  width: 100%;
  min-height: 1.5rem;
  margin: 0;
  padding: 0 0.4rem;
  border-radius: 0.3rem;
  color: var(--faded-ink);
  font-size: 0.82rem;
}

button:hover, button[aria-pressed="true"] { background: var(--enamel); }

.track {
  position: relative;
  height: 7px;
  background: linear-gradient(90deg, var(--grout) 86%, transparent 0) 0 / calc(100% / 12);
}

.dot {
  position: absolute;
  top: 50%;
  translate: -50% -50%;
  width: 12px;
  height: 12px;
  border: 2px solid var(--ink);
  border-radius: 50%;
  background: var(--coral);
}

.date { color: var(--ink); font-weight: 700; text-align: right; }
.not-seen em { text-align: right; }
.hint { margin: 0; padding: 0.15rem 0.4rem; color: var(--faded-ink); font-size: 0.82rem; }
