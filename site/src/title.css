.title {
  position: absolute;
  inset: 0;
  display: grid;
  /* The second row is empty room under the islands, which large text can take without a scroll. */
  grid-template: minmax(0, 1fr) clamp(0.6rem, 2.5vh, 1.5rem) / 100%;
  align-items: start;
  overflow-y: auto;
  /* A scroll bar would take width, and could wrap a title that fits without one. */
  scrollbar-width: none;
  background: linear-gradient(#1c245070, #0000 26%);
  color: #fff;
  text-align: center;
  animation: appear 0.6s;
}

.contents {
  position: relative;
  display: flex;
  flex-direction: column;
  gap: 0.8rem;
  align-items: center;
  min-height: 100%;
  padding: clamp(0.6rem, 4vh, 2.5rem) 0.6rem 0;
}

/* A title that's taller than the window scrolls anyway, so this gives it a margin at its foot.
   CSS can't ask whether it overflows, but multiplying the overflow by a large number comes to the
   same: the height is 0 if it fits, and the whole margin if it's over by a fraction of a pixel. */
.contents::after {
  --overflow: calc(100% - 100dvh);
  --large-number: 99;

  content: "";
  position: absolute;
  inset: 100% 0 auto;
  height: clamp(0px, var(--overflow) * var(--large-number), 0.6rem);
}

hgroup { text-shadow: 0 2px 14px #16204ab0 }
h1 { font-size: clamp(1.9rem, min(5.5vw, 8.5vh), 4.6rem); line-height: 1.05; color: inherit }

/* The sun and the clouds pass behind it. */
hgroup p {
  width: fit-content;
  margin: 0.5rem auto 0;
  padding: 0.2em 0.9em;
  border-radius: 0.7rem;
  background: var(--glass);
  color: inherit;
  font-size: clamp(0.9rem, 2.3vh, 1.2rem);
}

h2 { outline: none }

.actions { justify-content: center; margin-top: auto }
.actions button { padding: 0.75rem 1.6rem; border-radius: 2rem; font-size: 1.1rem; font-weight: 600 }
.actions .primary { box-shadow: 0 4px 18px #16204a80 }
.actions .primary:focus-visible { outline: 3px solid #fff; outline-offset: 2px }

/* The two goals are halves of one pill. */
.goals { padding: 0.25rem; border-radius: 2rem; background: var(--glass) }
.actions .goals button { padding: 0.5rem 1rem; background: none; font-size: 0.95rem }
.actions .goals button:hover { background: #33408a }
.actions .goals button[aria-pressed=true] { background: var(--gold); color: #1c2450 }

nav { display: flex; flex-wrap: wrap; gap: 0.5rem; justify-content: center; width: 100% }

nav button {
  display: grid;
  gap: 0.15rem;
  justify-content: stretch;
  justify-items: center;
  width: 10rem;
  padding: 0.55rem 0.2rem;
  border-radius: 0.7rem;
}

.score { display: flex; gap: 0.5em; align-items: center }
.score small { color: #fffd; font-weight: 400 }
.stars, .stars span { display: flex; color: #fff6 }
.earned :global(svg) { fill: var(--gold); color: var(--gold) }

@media (forced-colors: active) {
  .earned :global(svg) { fill: CanvasText; color: CanvasText }
}

@media (prefers-reduced-motion: reduce) {
  .title { animation: none }
}

@media (width < 54rem) or (height < 32rem) {
  nav { gap: 0.35rem }
  nav button { width: 7.4rem; padding: 0.35rem 0.1rem; font-size: 0.75rem }
  .actions button { padding: 0.5rem 1.1rem; font-size: 1rem }
  .actions .goals button { min-height: 0; padding: 0.3rem 0.6rem; font-size: 0.82rem }
}
