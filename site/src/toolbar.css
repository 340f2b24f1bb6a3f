nav { position: absolute; top: 1rem; right: calc(var(--margin) - 1rem); display: flex; gap: 0.4rem; }
nav button { border: 1px solid #ffffff45; border-radius: 2rem; background: #101b48d9; color: var(--moon); }
nav button:hover { background: #2a3a7c; }

/* The sea's button drops its words before they can reach the moon. */
@media (max-width: 1060px) {
  nav .sea { padding: 0; aspect-ratio: 1; }
  .sea span { display: none; }
}

@media (max-width: 860px) {
  nav { top: 0.5rem; right: 0.5rem; flex-wrap: wrap; justify-content: end; width: 8rem; gap: 0.3rem; }
  nav button { min-height: 2rem; height: 2rem; font-size: 0.78rem; }

  /* Three of these share a row, on a touch screen too. */
  nav .icon, nav .sea { width: 2.4rem; min-width: 0; padding: 0; aspect-ratio: auto; }
}
