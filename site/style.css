@import "stet/look";

@palette { color: #d63d25; gray: warm }

:root {
  --font-heading: "Iowan Old Style", "Palatino Linotype", Palatino, Georgia, serif;
  --glass: #1c2450e0;
  --gold: #ffc64a;
}

@keyframes appear {
  from { opacity: 0 }
}

main {
  position: fixed;
  inset: 0;
  overflow: hidden;
  background: #17607f;
}

canvas {
  position: absolute;
  width: 100%;
  height: 100%;
  touch-action: none;
  user-select: none;
  -webkit-user-select: none;
  -webkit-tap-highlight-color: transparent;
}
