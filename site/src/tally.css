.tally { width: min(42rem, 100% - 1.5rem); max-width: none; }
.champions { display: flex; justify-content: center; gap: 0.8rem; }
svg { width: 6rem; height: 6rem; border: 5px solid var(--paint); border-radius: 50%; background: #35619c; }
h2 { margin-block: 0.6rem 1rem; font-size: 1.7rem; text-align: center; }
h2:has(+ .farewell) { margin-bottom: 0; }
.farewell { margin-block: 0.3rem 1rem; font: italic 1.05rem var(--font-heading); text-align: center; }

@media (max-width: 560px) {
  .tally { padding: 1rem; }
  .tally :global(td), .tally :global(th) { padding: 0.4rem 0.25rem; font-size: 0.75rem; white-space: normal; }
}
