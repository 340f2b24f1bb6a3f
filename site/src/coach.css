/* An enamel sign. Its height is steady, so that what's below doesn't jump as the words change. */
.coach {
  display: flex;
  flex-direction: column;
  gap: 0.35rem;
  min-height: 12.8rem;
  padding: 1rem 1.1rem;
  border-radius: 0.9rem;
  background: var(--enamel);
  box-shadow: 0 2px 8px #4b351333;
  outline: 2px solid var(--ink);
  outline-offset: -7px;
}

h3 { font-size: 1.2rem; line-height: 1.2; }
p { margin: 0; font-size: 0.92rem; line-height: 1.4; }
footer { display: flex; align-items: center; gap: 0.5rem; margin-top: auto; padding-top: 0.3rem; }
footer > button:first-child { flex: 1; }
footer > button.anchor {
  display: flex;
  flex: 1 1 auto;
  align-self: stretch;
  align-items: center;
  justify-content: center;
  gap: 0.25rem;
  padding: 0 0.25rem;
  border-radius: var(--radius);
  background: var(--paint);
  color: var(--ink);
  font-size: 0.85rem;
  font-weight: 600;
}
.crowded > button { flex: 1; align-self: stretch; min-height: 2.7rem; height: auto; padding: 0 0.4rem; font-size: 0.82rem; line-height: 1.15; white-space: normal; }
.crowded > small { width: 5.4em; line-height: 1.15; }
.anchor:disabled { opacity: 0.6; }
strong, .letters { white-space: nowrap; }
.turn { padding: 0.05em 0.5em; border-radius: 1em; background: var(--paint); }
small { color: var(--faded-ink); font-size: 0.75rem; }

@media (max-width: 860px) {
  .coach { min-height: 9.6rem; padding-block: 0.8rem; }
  p { font-size: 0.82rem; }
}

@media (max-width: 350px) {
  footer { gap: 0.2rem; }
}
