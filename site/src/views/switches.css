.switch-row {
  display: grid;
  grid-template-columns: minmax(0, 1fr) 56px 40px 56px;
  align-items: center;
  justify-items: center;
  height: var(--row-height);
  padding-inline: 0.5rem;
  border-block: 2px solid transparent;
  border-radius: 10px;
  background-clip: padding-box;
}

.switch-row > :first-child { justify-self: start }
.differs { background-color: color-mix(in srgb, var(--tested) 16%, transparent) }
.repeat { color: var(--muted-foreground); font-style: italic }
.name { display: flex; align-items: center; gap: 0.5rem; font-size: 0.9rem; line-height: 1.15 }

.heading {
  height: var(--heading-height);
  color: var(--muted-foreground);
  font: 0.7rem var(--mono);
  text-transform: uppercase;
}

.toggle {
  display: block;
  width: 56px;
  height: 32px;
  min-height: 0;
  padding: 3px;
  border-radius: 9px;
  background: #05090d;
  box-shadow: inset 0 0 0 1px #53657a;
  transition: background 120ms;
}

.knob {
  display: grid;
  place-items: center;
  width: 26px;
  height: 26px;
  border-radius: 6px;
  background: linear-gradient(#55667a, #3a4859);
  color: white;
  font: 700 0.85rem var(--mono);
  transition: translate 120ms;
}

.toggle[aria-checked="true"] { background: #1c6ea4; box-shadow: inset 0 0 0 1px #63b9f2 }
.toggle[aria-checked="true"] .knob { translate: 24px; background: linear-gradient(white, #cfe6f7); color: #0b2a40 }

.both { display: grid; place-items: center; width: 32px; height: 32px; border-radius: 8px; color: var(--muted-foreground) }
.both:hover { background: #ffffff1f; color: white }

/* A high-contrast theme would draw each row's transparent border, and drown the culprit's ring. */
@media (forced-colors: active) {
  .switch-row { border-color: Canvas }
  .switch-row.culprit { outline: 3px solid; outline-offset: -3px }
}
