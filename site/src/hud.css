.hud {
  position: absolute;
  inset: 0;
  display: flex;
  flex-direction: column;
  gap: 0.75rem;
  padding: clamp(0.5rem, 1.5vw, 1.1rem);
  color: #fff;
  /* A press anywhere has to reach the canvas. */
  pointer-events: none;
  user-select: none;
  animation: appear 0.5s;
}

/* The way home hangs under the buttons. */
header {
  display: grid;
  grid-template: auto 1fr / 1fr auto;
  place-items: start end;
}

hgroup { grid-row: span 2; justify-self: start; text-shadow: 0 1px 6px #16204a99 }
h1 { font-size: clamp(1.2rem, 2.4vw, 1.8rem); color: inherit }
hgroup p { margin: 0; color: inherit; font-weight: 600 }
.goal { font-style: italic }
.wind { display: flex; gap: 0.35em; align-items: center; font-size: 0.9rem; font-weight: 400 }

.controls { display: flex; gap: 0.4rem; pointer-events: auto }

.prompt {
  position: absolute;
  top: 1.1rem;
  left: 50%;
  translate: -50%;
  display: grid;
  width: max-content;
  max-width: min(40rem, 100% - 28rem);
  margin: 0;
  padding: 0.55rem 1.2rem;
  border-radius: 1.2rem;
  background: var(--glass);
  text-align: center;
}

.prompt strong { color: var(--gold); font-size: 1.15rem }

/* She may be waiting as high as her ceiling, so this takes no more room than a hint. */
.prompt.again { padding-inline: 0.6rem }
.prompt.again strong { font-size: 1em }

footer {
  display: flex;
  gap: 0.5rem;
  justify-content: center;
  margin-top: auto;
}

.tile {
  padding: 0.5rem 0.75rem;
  border-radius: 0.7rem;
  background: var(--glass);
  font-size: 0.85rem;
  line-height: 1.25;
}

.way-home { display: grid; width: 9.2em; margin: 0.4rem 0 0; white-space: nowrap }
.way-home strong { display: flex; gap: 0.3em; align-items: center }
.way-home.coming strong { color: #e0b8ff }

.condition {
  display: grid;
  grid-template-columns: auto auto;
  gap: 0.3rem 0.7rem;
  align-items: center;
}

.pips { display: flex; gap: 3px }
.strength i { width: 9px; height: 17px; border-radius: 3px; background: #fff3; transform: skewX(-14deg) }
.strength .lit { background: var(--gold) }
.plumes span { display: flex; color: #fff3; font-size: 1.15rem }
.plumes .lit { color: #ff8a70 }

.fields {
  display: flex;
  gap: inherit;
  min-width: 0;
  margin: 0;
  padding: 0;
  list-style: none;
}

.fields li {
  --sure: #7ddc7a;
  --changing: #6fd3ff;
  display: flex;
  flex-wrap: wrap;
  gap: 0.25rem 0;
  justify-content: space-between;
  width: 10.5rem;
  min-width: 0;
  margin: 0;
  outline: 2px solid transparent;
  font-variant-numeric: tabular-nums;
  white-space: nowrap;
  transition: outline-color 0.2s;
}

.fields .hay { --sure: var(--gold); --changing: #ff8a70 }
.fields .below { outline-color: #fffc }
.fields strong { display: flex; gap: 0.35em; align-items: center; overflow: hidden }
.fields strong :global(svg) { flex: none; color: var(--sure) }
.due { color: var(--changing); font-weight: 700 }

.bar {
  display: flex;
  width: 100%;
  height: 7px;
  overflow: hidden;
  border-radius: 4px;
  background: #fff3;
}

.bar i { transition: width 0.3s }
.sure { background: var(--sure) }
.changing { background: repeating-linear-gradient(120deg, var(--changing) 0 4px, #0000 4px 7px) }

@media (width < 60rem) {
  hgroup p, .wind { font-size: 0.85rem; line-height: 1.2 }
  .tile { padding: 0.35rem 0.5rem; font-size: 0.72rem }
  .prompt { font-size: 0.85rem }
}

/* An upright phone has room to stack things above and below the island. */
@media (width < 46rem) and (orientation: portrait) {
  .prompt { position: static; translate: none; align-self: center; max-width: 100% }
  footer { flex-direction: column; gap: 0.35rem }
  .condition { display: flex; justify-content: center }
  .fields { flex-wrap: wrap; justify-content: center }
  .fields li { width: calc((100% - 0.7rem) / 3) }
}

@media (width < 22.5rem) {
  .tile { padding-inline: 0.3rem; font-size: 0.68rem }
  .condition { column-gap: 0.45rem }
}

/* Held sideways it has none, so they keep to one row at the top and one at the bottom. */
@media (width < 46rem) and (orientation: landscape) {
  .controls { flex-wrap: wrap-reverse; justify-content: end; max-width: 8rem }
  .prompt { top: 0.5rem; max-width: calc(100% - 21rem); padding: 0.4rem 0.8rem; font-size: 0.75rem }
  .prompt strong { font-size: 0.85rem }
  footer { gap: 0.25rem }
  .tile { padding: 0.3rem 0.35rem; font-size: 0.66rem }
  .condition { grid-template-columns: auto }
  .condition > span { display: none }
  .strength { gap: 2px }
  .strength i { width: 5px; height: 14px }
}

/* Forced colors drop tints and backgrounds, so what she has is filled in, and the rest is outlined. */
@media (forced-colors: active) {
  .tile { background: Canvas }
  .strength i, .bar { forced-color-adjust: none; background: none; outline: 1px solid CanvasText }
  .strength i { outline-offset: -1px }
  .strength .lit { background: CanvasText }
  .plumes .lit :global(svg) { fill: CanvasText }
  .plumes span:not(.lit) { opacity: 0.45 }
  .fields li, .fields .hay { --sure: CanvasText; --changing: CanvasText }
  .fields li:not(.below) { outline: none }
}
