.formula { margin: 0; font-size: 1rem }

.part {
  display: inline-flex;
  flex-wrap: wrap;
  align-items: center;
  gap: 0.3rem;
  border-radius: 10px;
}

/* A "not" stays beside what it negates, and level with the opening bracket if that part wraps. */
.negated { flex-wrap: nowrap }
.negated:has(> .bracketed) { align-items: baseline }

/* The tint is translucent, so each level of nesting is a shade darker. */
.bracketed { padding: 0.2rem 0.1rem; background: color-mix(in srgb, var(--foreground) 7%, transparent) }
.bracket { color: var(--muted-foreground); font: 1.3em/1 var(--mono) }
.operator { padding-inline: 0.1rem; font: 700 0.95em var(--mono) }

.term {
  display: grid;
  align-content: start;
  justify-items: center;
  gap: 0.2rem;
  width: 4.6rem;
  padding: 0.35rem 0.2rem 0.25rem;
  border: 1px solid var(--border);
  border-radius: 8px;
  background: var(--card);
}

.term small { display: grid; align-items: center; min-height: 2.3em; color: var(--foreground); font-size: 0.78rem; line-height: 1.15; text-align: center }
.term.tested { border-color: var(--tested); box-shadow: 0 0 0 1px var(--tested) }
.masking { background: color-mix(in srgb, var(--masking) 12%, transparent); box-shadow: 0 0 0 2px var(--masking) }

/* On a laptop, a second line would push the bench's buttons off the screen. */
@media (min-width: 901px) and (max-height: 900px) {
  .long { font-size: 0.8rem }
  .long .part { gap: 0.12rem }
  .long .bracketed { padding-block: 0.15rem }
  .long .term { width: 3.9rem; padding: 0.2rem 0 0.1rem }
  .long .term small { font-size: 0.7rem }
}

/* A phone has room for only the letters. Their names are just below, by the switches. */
@media (max-width: 620px) {
  .formula { font-size: 0.85rem }
  .part { gap: 0.15rem }
  .term { width: auto; padding: 1px }
  .term small { display: none }
}

@media (forced-colors: active) {
  .masking { outline: 3px solid }
}
