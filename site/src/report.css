.report {
  display: flex;
  flex-direction: column;
  gap: 1rem;
  padding: 1.5rem 1.5rem 0;
  overflow-y: auto;
  background: var(--background);
  box-shadow: 0 0 24px #4a3a2833;
  color: #3b2e20;
  z-index: 1;
  animation: appear 0.6s;
}

.report > :global(*) { flex: none }
hgroup { margin-top: auto }
hgroup p { margin: 0; color: #6e5b44 }
h1 { font-size: 2.1rem; outline: none }
.total { font-size: 1.1rem }
.total strong { color: #3b2e20 }

ul { margin: 0; padding: 0; list-style: none }
li { margin: 0 }

.stars { display: grid; grid-template-columns: repeat(3, 1fr); gap: 0.5rem }

.stars li {
  position: relative;
  display: grid;
  gap: 0.2rem;
  justify-items: center;
  padding: 0.6rem 0.2rem;
  border: 1px dashed #cdbd9f;
  border-radius: 0.7rem;
  color: #76654e;
  font-size: 0.74rem;
  text-align: center;
}

.stars :global(svg) { width: 1.9rem; height: 1.9rem; color: #cdbd9f }
.stars .earned { border: 1px solid #ecc566; background: #fff0c4; color: inherit; font-weight: 600 }
.earned :global(svg) { fill: var(--gold); color: #c98a10 }

.field { display: inline-flex; gap: 0.45em; align-items: center }
.field :global(svg) { color: #3c8a3f }
.hay :global(svg) { color: #b9850f }
.short { color: #b92d17; font-weight: 600 }

.key {
  /* The map's colors. scene/chart.stet has them too, by the same names, so change both together. */
  --paper: #f3e7cb;
  --ink: #4a3a28;
  --water: #1468d4;
  --effort: #d63d25;
  --approach: #cfa3ff;
  --updraft: #8a2be2;

  display: grid;
  gap: 0.35rem;
  font-size: 0.88rem;
}

.key li { display: grid; grid-template-columns: 1.5rem 1fr; align-items: baseline }
.key i { justify-self: center; margin-right: 0.4rem; background: var(--water) }
.wet { width: 0.75rem; height: 0.75rem; border-radius: 50% }
.rain { width: 0.55rem; height: 0.55rem; border-radius: 0 50% 50%; rotate: 45deg }
.key .dry { width: 3px; height: 0.75rem; border-radius: 2px; background: var(--effort) }
.key .track { width: 1rem; height: 1px; background: var(--ink); align-self: center }
.key .approach { width: 1rem; height: 0.6rem; background: var(--approach) }
.key .updraft { width: 1rem; height: 0.7rem; border: 2px dashed var(--updraft); background: none }

footer {
  position: sticky;
  bottom: 0;
  display: grid;
  grid-template-columns: repeat(6, minmax(0, 1fr));
  gap: 0.5rem;
  margin-bottom: auto;
  padding: 0.6rem 0 1.1rem;
  background: inherit;
  z-index: 2;
}

/* A third row of buttons would cover the loads on a phone, so they keep to two, and their words wrap. */
footer button { grid-column: span 3; padding: 0.2rem 0.3rem; line-height: 1.1; white-space: normal }
footer:has(:nth-child(5)) button:nth-child(-n + 3) { grid-column: span 2 }
footer button:not(.primary) { background: #efe3c8 }
footer button:not(.primary):hover { background: #e6d6b2 }

@media (width < 46rem) or (height < 32rem) {
  .report { gap: 0.7rem; padding: 0.8rem 1rem 0 }
  h1 { font-size: 1.5rem }
  footer { padding-bottom: 0.6rem }
}

/* The map's colors aren't forced, so its key's marks keep theirs, each on a scrap of its paper. */
@media (forced-colors: active) {
  .key i { forced-color-adjust: none; box-shadow: 0 0 0 3px var(--paper) }
  .key .track { height: 6px; border-block: 2px solid var(--paper) }
  .key .approach { border: 1px solid var(--ink) }
  .key .updraft { background: var(--paper) }
}
