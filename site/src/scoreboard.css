.scoreboard { display: grid; gap: 0.4rem; }

.score { display: grid; grid-template-columns: 2.8rem 1fr auto; align-items: center; gap: 0.6rem; padding-inline: 0.4rem; line-height: 1.2; }
.score svg { width: 2.8rem; height: 2.8rem; border: 3px solid var(--paint); border-radius: 50%; background: #35619c; }
.score small { display: block; color: var(--faded-ink); font-size: 0.8rem; }

.total { display: flex; align-items: baseline; gap: 0.3rem; }
.total b { font: 700 1.8rem var(--font-heading); }
.total small { width: 3rem; }

.remark {
  position: relative;
  display: grid;
  align-items: center;
  min-height: 3.3rem;
  margin: 0.25rem 0 0;
  padding: 0.35rem 0.8rem;
  border-radius: 0.7rem;
  background: #e5d1fa;
  font: italic 1rem/1.25 var(--font-heading);
}

.remark::before { content: ""; position: absolute; top: -5px; left: 1.4rem; width: 12px; height: 12px; rotate: 45deg; background: inherit; }
