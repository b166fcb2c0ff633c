@import "stet/look";

@palette { color: #c22f43; gray: warm }

:root {
  color-scheme: light;
  --font-heading: "Iowan Old Style", Palatino, Georgia, serif;
  --mat: #1c4541;
  --paper: #fbf5e9;
}

/* The page is a cutting mat. */
html { background: var(--mat) }

/* A message that's found can bring a scroll bar, which mustn't move the card. */
html:has(.gift) { scrollbar-gutter: stable }

body {
  min-height: 100dvh;
  margin: 0;
  background:
    radial-gradient(ellipse at 50% 40%, #ffffff14, #00000040),
    linear-gradient(#ffffff0d 1px, transparent 1px) center / 32px 32px,
    linear-gradient(90deg, #ffffff0d 1px, transparent 1px) center / 32px 32px,
    var(--mat);
}

header { grid-area: header; display: flex; flex-wrap: wrap; align-items: center; gap: 0.4rem }
header h1 { margin: 0 auto 0 0 }
h1 { color: var(--paper); font: italic 700 1.65rem var(--font-heading); letter-spacing: 0 }

/* The card is as large as will fit, with a line of help under it. */
.stage {
  grid-area: stage;
  align-self: stretch;
  container-type: size;
}

.stage > .cloth-card { width: min(100cqw, (100cqh - 4.2rem) * 4 / 3); margin-inline: auto }

.hint { position: relative; margin: 1.2rem 0 0; color: var(--paper); font-size: 1rem; text-align: center; text-wrap: balance }

.hint small { display: block; color: #f7d98a; font-size: 0.875em }

.panel {
  position: relative;
  display: grid;
  gap: 0.9rem;
  max-height: 100%;
  overflow-y: auto;
  padding: 0.85rem;
  border-radius: 12px;
  outline: 1.5px dashed #c9b48c;
  outline-offset: -5px;
  background: var(--paper);
  box-shadow: 0 6px 18px #0005;
}

.panel fieldset { min-width: 0; margin: 0; padding: 0; border: 0 }

.panel :is(legend, h2) {
  margin: 0 0 0.4rem;
  padding: 0;
  color: #6f5d3f;
  font: 700 0.72rem var(--font-sans);
  letter-spacing: 0.07em;
  text-transform: uppercase;
}

.swatch {
  width: 100%;
  min-width: 0;
  height: auto;
  min-height: 0;
  aspect-ratio: 1;
  padding: 0;
  overflow: hidden;
  border: 1px solid #0003;
}

.swatch[aria-pressed="true"] { box-shadow: 0 0 0 2px var(--paper), 0 0 0 4px #3a2f1d }

dialog { background: var(--paper) }

/* Notices keep to the foot of the page, and never get between a hand and the card. */
.toasts { --toasts-inset: auto 0 0.5rem 0; margin-inline: auto; pointer-events: none }
.toast { pointer-events: none }
.toast button { pointer-events: auto }

@media (max-width: 860px) {
  .stage { container-type: normal }
  .stage > .cloth-card { width: min(100%, 118dvh) }
  .hint { min-height: 2.8em; margin-top: 0.9rem; font-size: 0.9rem; line-height: 1.4 }
}

@media (max-width: 600px) {
  header { justify-content: center; gap: 0.3rem }
  header h1 { flex-basis: 100%; font-size: 1.35rem; text-align: center }
}
