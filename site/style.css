@import "stet/look";

@palette { color: #d63d25; gray: warm }

:root {
  --font-heading: "Iowan Old Style", "Palatino Linotype", Palatino, Georgia, serif;
  --background: light-dark(#fdf8ec, #1c1713);
  --glass: #1c2450e0;
  --gold: #ffc64a;
}

@keyframes appear {
  from { opacity: 0 }
}

main {
  position: fixed;
  inset: 0;
  display: grid;
  grid-template: minmax(0, 1fr) / minmax(0, 1fr);
  overflow: hidden;
  background: #17607f;
}

/* The report stands beside the map, or under it on a tall screen. */
main:has(.report) { grid-template-columns: minmax(0, 1fr) min(26rem, 50%) }

@media (aspect-ratio < 1) {
  main:has(.report) { grid-template: min(100vw, 50%) minmax(0, 1fr) / minmax(0, 1fr) }
}

canvas {
  width: 100%;
  height: 100%;
  touch-action: none;
  user-select: none;
  -webkit-user-select: none;
  -webkit-tap-highlight-color: transparent;
}

dialog { width: min(34rem, 100% - 1.5rem); background: var(--background) }

/* A button that floats over the sky. */
button.icon, button.glass {
  border: 0;
  background: var(--glass);
  color: #fff;
}

:is(button.icon, button.glass):hover { background: #33408a }
:is(button.icon, button.glass):focus-visible { outline: 3px solid #fff; outline-offset: 2px }
