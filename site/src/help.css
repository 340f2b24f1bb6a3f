.help { width: min(35rem, 100% - 1.5rem); max-width: none; }
h2 { margin-bottom: 1rem; font-size: 1.5rem; outline: none; }
ol, ul { display: grid; gap: 0.4rem; padding-left: 1.4rem; }
h3 { margin-block: 1rem 0.3rem; font-size: 1.1rem; }
.letters { white-space: nowrap; }
