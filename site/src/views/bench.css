.bench {
  --row-height: 48px;
  --heading-height: 24px;
  display: grid;
  grid-template-columns: minmax(0, 1fr);
  gap: 0.9rem;
  padding: 1.1rem 1.25rem;
  border: 1px solid #2b3949;
  border-radius: 16px;
  outline: none;
  background: var(--panel);
  color: var(--foreground);
  box-shadow: 0 14px 30px -18px #0b1622;
}

header, footer, .questions { display: flex; flex-wrap: wrap; align-items: center; gap: 0.5rem }
header { justify-content: space-between }
h3 { margin: 0; font-size: 1.15rem }
.hint { flex: 1 1 16rem; margin: 0 0.5rem; outline: none; color: var(--tested) }
.onward { display: flex; align-items: center; gap: 0.75rem; margin-inline-start: auto }
.onward button { flex: none }
.could-trim { margin: 0; color: var(--tested); font-size: 0.9rem }

.question {
  display: inline-flex;
  align-items: center;
  justify-content: center;
  gap: 0.15rem;
  width: 2.9rem;
  height: 2rem;
  min-height: 0;
  border: 1px solid #53657a;
  border-radius: 1rem;
  font: 700 0.85rem var(--mono);
}

.question[aria-pressed="true"] { border-color: var(--tested); color: var(--tested) }
.shown { border-color: transparent; background: color-mix(in srgb, var(--passed) 18%, transparent); color: var(--passed) }

.rig { display: grid; grid-template-columns: minmax(0, 1fr) 500px; align-items: end; gap: 0.5rem }

/* On a laptop, the switches and the diagram shrink together, so that the buttons stay in view. */
@media (min-width: 901px) and (max-height: 900px) {
  .bench { --row-height: 40px; --heading-height: 18px; gap: 0.5rem; padding-block: 0.7rem }
  .rig { grid-template-columns: minmax(0, 1fr) calc(500px * 40 / 48) }
}

@media (max-width: 900px) {
  .bench { padding: 1rem 0.6rem }
  .rig { grid-template-columns: minmax(0, 500px); justify-content: center }
}

@media (forced-colors: active) {
  .question[aria-pressed="true"] { border-color: Highlight; color: HighlightText }
}
