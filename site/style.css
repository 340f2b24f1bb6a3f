@import "stet/look";

@palette { color: #17407f; gray: warm }

:root {
  --night: #0a1233;
  --ink: #16254d;
  --faded-ink: #63594a;
  --plaster: #f4ecdc;
  --grout: #cdbfa4;
  --enamel: #fffcf4;
  --moon: #fff5d6;
  --mint: #7df5c8;
  --coral: #ff6f61;
  --jelly: #e9d2ff;
  --font-heading: "Iowan Old Style", Palatino, Georgia, "Liberation Serif", serif;
}

.side-mango { --paint: #ffb62e; }
.side-taro { --paint: #c58bff; }

body, main { background: var(--plaster); color: var(--ink); }

main { display: flex; flex-direction: column; min-height: 100svh; }

.lagoon {
  --margin: max(2.3rem, 50% - 43.7rem);
  position: relative;
  height: max(11rem, 27svh);
  border-bottom: 5px solid #d2a243;
  background: var(--night);
}

h1, h2, h3 { margin: 0; font-family: var(--font-heading); }
h1 { position: absolute; top: 1rem; left: var(--margin); color: var(--moon); font-size: 2rem; line-height: 1.05; }
h1 em { color: var(--mint); }

.shore {
  flex: 1;
  display: grid;
  grid-template-columns: minmax(0, 1fr) 20.5rem;
  gap: 1.25rem;
  width: min(100%, 92rem);
  margin-inline: auto;
  padding: 0.6rem 1.25rem 1rem;
}

.workshop { display: flex; flex-direction: column; gap: 0.7rem; height: max(26rem, 73svh - 1.6rem); }

.workshop > header { display: flex; align-items: center; justify-content: space-between; padding-left: 17px; }
.workshop h2 { font-size: 1.25rem; line-height: 1; }
.workshop h2 small { color: var(--faded-ink); font: 500 0.8rem var(--font-sans); white-space: nowrap; }

.shore button:not(.primary, .plain) { border: 1px solid #b3a381; background: var(--enamel); color: var(--ink); }
.shore button:not(.primary, .plain):enabled:hover { background: #f8e9c4; }
.shore button kbd { border-color: currentColor; color: inherit; }

dialog { background: var(--enamel); color: var(--ink); }
.confirm h2 { margin-bottom: 1rem; }

aside { display: flex; flex-direction: column; gap: 0.8rem; padding-top: 0.3rem; }

@media (min-width: 861px) and (max-height: 740px) {
  :root { font-size: 87.5%; }
}

@media (prefers-reduced-motion: reduce) {
  * { animation: none !important; transition: none !important; }
}

@media (max-width: 860px) {
  .lagoon { --margin: 0.7rem; height: 11rem; }
  h1 { top: 0.6rem; width: 6.4em; font-size: 1.15rem; }
  .shore { grid-template-columns: minmax(0, 1fr); align-content: start; gap: 0.8rem; padding-inline: 0.5rem; }
  .workshop { height: max(21.5rem, 100svh - 22.5rem); }
}

/* The sign's buttons are taller on a touch screen. */
@media (max-width: 860px) and (pointer: coarse) {
  .workshop { height: max(21.5rem, 100svh - 23.1rem); }
}

/* So they are on the open sea, where their labels take two lines, under as many as four of text. */
@media (max-width: 860px) {
  .workshop.open-sea { height: max(21.5rem, 100svh - 24.5rem); }
}
