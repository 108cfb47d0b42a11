@import "stet/look";

@palette { color: #1c6ea4; gray: cool; buttons: ink }

/* Amber is the condition being tested, red is what masks it, and green is a change that got through. */
:root {
  --mono: ui-monospace, "SF Mono", Menlo, Consolas, "DejaVu Sans Mono", monospace;
  --panel: #111b26;
  --tested: #ffb638;
  --masking: #c4283c;
  --passed: #13774a;
}

.dark { --masking: #ff7d8a; --passed: #4fdc9a }
html, body { background: #edf0f3 }

@media (prefers-color-scheme: dark) {
  :root { --masking: #ff7d8a; --passed: #4fdc9a }
  html, body { background: #080d13 }
}

.paper {
  display: grid;
  grid-template-columns: minmax(0, 1fr);
  gap: 0.7rem;
  padding: 1rem 1.25rem;
  border: 1px solid var(--border);
  border-radius: 16px;
  background: var(--card);
}

.paper :is(h2, h3, p) { margin: 0 }
.paper h2 { font-size: 1rem }

.eyebrow {
  color: var(--muted-foreground);
  font: 0.72rem/1.6 var(--mono);
  letter-spacing: 0.06em;
  text-transform: uppercase;
}

.letter {
  display: inline-grid;
  flex: none;
  place-items: center;
  width: 1.65em;
  height: 1.65em;
  border-radius: 6px;
  background: color-mix(in srgb, var(--foreground) 14%, transparent);
  font: 700 0.9em/1 var(--mono);
}

.tested .letter { background: var(--tested); color: #241700 }
.culprit .letter { background: var(--masking); color: var(--card) }

@media (prefers-reduced-motion: reduce) {
  * { animation: none !important; transition: none !important }
}

/* A high-contrast theme replaces every color, so there the tested condition is ringed, and a culprit is filled in. */
@media (forced-colors: active) {
  .tested .letter { outline: 2px solid; outline-offset: -2px }
  .culprit .letter { forced-color-adjust: none; background: CanvasText; color: Canvas }
}
