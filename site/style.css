@import "stet/look";

@palette { color: #b93c1f; gray: warm }

:root {
  --font-heading: "Iowan Old Style", "Palatino Linotype", Palatino, Georgia, serif;
  --desk: #14262b;
  --panel: light-dark(#faf5e9, #1d1a17);
}

body { margin: 0; background: var(--panel) }

/* On a wide screen the sheet stays in view, and the choices scroll beside it. */
main {
  display: grid;
  grid-template: "desk header" auto "desk panel" 1fr / minmax(0, 1fr) 25rem;
  min-height: 100dvh;
  padding: 0;
}

main > header { grid-area: header; padding: 1.1rem 1.5rem 0 }
h1 { margin: 0; font-size: 1.75rem; font-weight: 700; line-height: 1.15 }
main > header p { margin: 0.25rem 0 0; color: var(--muted-foreground) }

.desk {
  grid-area: desk;
  position: sticky;
  top: 0;
  display: flex;
  flex-direction: column;
  align-items: center;
  justify-content: center;
  gap: 0.9rem;
  box-sizing: border-box;
  height: 100dvh;
  padding: 1rem;
  background: radial-gradient(circle at 50% 40%, #24424a, var(--desk) 75%);
}

.stage {
  position: relative;
  flex: none;
  width: min(100%, 100dvh - 5.5rem);
  aspect-ratio: 1;
  box-shadow: 0 0.6rem 2.2rem #0008;
  user-select: none;
}

.stage canvas { display: block; width: 100%; height: 100%; border-radius: 3px }
.stage[aria-busy="true"] { cursor: progress }

.handles { position: absolute; inset: 0 }

.handle {
  position: absolute;
  width: 12%;
  height: 22%;
  min-height: 0;
  padding: 0;
  translate: -50% -50%;
  border: 2px dashed transparent;
  border-radius: 999px;
  background: none;
  box-shadow: none;
  cursor: grab;
  touch-action: none;
  transition: none;
}

.handle.head { width: 23%; height: 30% }
.handle:hover:not(:active), .handle:focus-visible { border-color: #1d1715; background: #fff3 }
.handle:active { cursor: grabbing }

.tag {
  position: absolute;
  translate: -50% -50%;
  padding: 0.1rem 0.5rem;
  border: 2px solid #fff;
  border-radius: 999px;
  background: #a82a12;
  color: #fff;
  font-size: 0.8rem;
  font-weight: 700;
  white-space: nowrap;
  pointer-events: none;
}

.toolbar { display: flex; flex-wrap: wrap; justify-content: center; gap: 0.4rem }
.toolbar button:not(.primary) { background: #ffffff1a; color: #f7eedb }
.toolbar button:not(.primary):hover:enabled,
.toolbar button[aria-pressed="true"]:not(.primary) { background: #ffffff40 }

.panel {
  grid-area: panel;
  display: flex;
  flex-direction: column;
  gap: 0.95rem;
  padding: 0.9rem 1.5rem 1.1rem;
}

.control { display: grid; gap: 0.35rem; min-width: 0; margin: 0; padding: 0; border: 0 }

.control > label, .control > legend, .dial strong {
  padding: 0;
  font-size: 0.74rem;
  font-weight: 700;
  letter-spacing: 0.09em;
  text-transform: uppercase;
}

.control > legend { margin-bottom: 0.35rem }

#name, #motto { width: 100%; height: 2.5rem; font: 700 1.25rem var(--font-heading) }
.notes:empty { position: absolute }
.notes p { margin: 0; color: var(--primary-text); font-size: 0.85rem; overflow-wrap: anywhere }
.motto { display: grid; grid-template-columns: minmax(0, 1fr) auto; gap: 0.4rem }
.motto button { height: 2.5rem }
.control > .segmented { justify-self: start }

.tiles { display: grid; grid-auto-flow: column; grid-auto-columns: minmax(0, 1fr); gap: 0.25rem }

.tile {
  flex-direction: column;
  gap: 0.15rem;
  height: auto;
  min-width: 0;
  padding: 0.35rem 0 0.2rem;
  border: 1.5px solid transparent;
  background: none;
  font-size: 0.7rem;
}

.tile:hover:enabled { background: #8882 }
.tile[aria-pressed="true"] { border-color: var(--primary); background: color-mix(in srgb, var(--primary) 10%, transparent) }
.frames svg { width: 1.9rem; height: 1.9rem; fill: none; stroke: currentColor; stroke-width: 60 }

.tray { gap: 0.1rem }
.tray svg { width: 2rem; height: 2.8rem; border-radius: 4px; background: light-dark(transparent, #f7eedb); stroke-linecap: round; stroke-linejoin: round }
.tray .tile { font-size: 0.66rem }
.control > legend small { margin-left: 0.4rem; font-weight: 400; letter-spacing: 0; text-transform: none }

.held { margin: 0; padding: 0; list-style: none }
.held li { display: grid; grid-template-columns: 3.8rem 1fr auto auto; align-items: center; margin: 0 }
.held li + li { border-top: 1px solid var(--border) }
.held span { color: var(--muted-foreground); font-size: 0.85rem }
.held .out-of-reach span { color: var(--primary-text); font-weight: 600 }

.dial { display: grid; grid-template-columns: 4.2rem 2.1rem 1fr 3rem; align-items: center; gap: 0.3rem }
.dial small { color: var(--muted-foreground) }
.dial input { width: 100%; margin: 0 }

.finish { display: flex; flex-wrap: wrap; justify-content: space-between; gap: 0.9rem }
.swatches { display: flex; gap: 0.5rem }

.swatch {
  gap: 0;
  width: 2rem;
  height: 2rem;
  min-height: 0;
  padding: 0;
  overflow: hidden;
  border: 1.5px solid var(--foreground);
  border-radius: 50%;
  rotate: 45deg;
}

.swatch span { flex: 1; height: 100% }
.swatch[aria-pressed="true"] { box-shadow: 0 0 0 2px var(--panel), 0 0 0 4px var(--primary) }

@media (max-width: 56rem) {
  main { grid-template: "header" auto "desk" auto "panel" 1fr / minmax(0, 1fr) }
  main > header { padding: 0.9rem 1rem }
  .desk { position: static; height: auto; padding: 0.6rem 0.6rem 0.9rem }
  .stage { width: min(100%, 85dvh) }
  .panel { padding-inline: 1rem }
}

/* This keeps the toolbar to two rows on all but the narrowest phones. */
@media (max-width: 30rem) {
  .toolbar button:not(.icon) { padding-inline: 0.55rem }
}

/* A tall phone keeps the sheet in view over the dials, unless the keyboard needs the room. */
@media (max-width: 30rem) and (min-height: 44rem) {
  main { display: block }
  main:not(:has(#name:focus, #motto:focus)) .desk { position: sticky; z-index: 1 }

  /* A control that gets the focus is scrolled out from under the sheet and its toolbar. */
  html:has(.panel :focus-visible:not(#name, #motto)) { scroll-padding-top: calc(100vw + 9rem) }
}
