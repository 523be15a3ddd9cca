@import "stet/look";

@palette { color: #9c2f2f; gray: warm }

:root {
  --radius: 0.625rem;
  --font-heading: "Iowan Old Style", "Palatino Linotype", Palatino, Georgia, "Liberation Serif", serif;
  --font-figures: ui-monospace, "SF Mono", Menlo, Consolas, "Liberation Mono", monospace;
  --room: light-dark(#f4ecdf, #191513);
  --paper: light-dark(#fffdf8, #282320);
  --wood: light-dark(#b98150, #6b472b);
  --wood-edge: light-dark(#96603a, #452c1a);
  --linen: light-dark(#fdf6ea, #b5a490);
  --glow: #ffd75e;
  --tear-line: 1px dashed var(--input);
}

html, body { background: var(--room) }
h2, h3 { font-family: var(--font-heading) }

/* The receipt and the slips are torn off a roll. */
.paper { position: relative; border-radius: 0.375rem 0.375rem 0 0; background: var(--paper) }
.paper::after {
  content: "";
  position: absolute;
  inset: calc(100% - 0.5px) 0 auto;
  height: 7px;
  background: conic-gradient(from -45deg at bottom, var(--paper) 90deg, #0000 0) 0 0 / 14px 7px round;
}

.chapter { margin-top: 2.5rem }
.chapter > header {
  display: flex;
  flex-wrap: wrap;
  align-items: center;
  gap: 0.5rem;
  margin-bottom: 1rem;
}
.chapter h2 { margin: 0 auto 0 0; font-size: 1.625rem }

.panel { padding: 1.25rem; border-radius: 1rem; background: var(--paper) }
.panel h3 { margin: 0 0 0.75rem; font-size: 1.1875rem }

button.outlined { background: var(--paper); box-shadow: inset 0 0 0 1px var(--input) }
button.outlined:hover { background: var(--secondary) }

.status { white-space: normal }
.figure { font-family: var(--font-figures); white-space: nowrap }
input.number { font-family: var(--font-figures); text-align: end }

/* An element in a diner's color sets --hue, and gets these shades of it. */
.colored {
  --mark: oklch(0.64 0.14 var(--hue));
  --tint: light-dark(oklch(0.9 0.07 var(--hue)), oklch(0.38 0.08 var(--hue)));
  --ink: light-dark(oklch(0.36 0.1 var(--hue)), oklch(0.92 0.06 var(--hue)));
}
.diner-badge {
  min-width: max-content;
  padding-inline: 0.125rem;
  background: var(--tint);
  color: var(--ink);
  text-transform: none;
}

/* A finger and a mouse lift a dish in different ways, so each has its own directions. */
@media (any-pointer: coarse) { .for-mouse { display: none } }
@media not (any-pointer: coarse) { .for-touch { display: none } }

body:has(.dragging) { cursor: grabbing; user-select: none }

@media print {
  :root { --room: #fff; --paper: #fff; color-scheme: light }
}
