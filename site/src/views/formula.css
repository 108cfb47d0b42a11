.formula { margin: 0; font-size: 1rem }

.part {
  display: inline-flex;
  flex-wrap: wrap;
  align-items: center;
  gap: 0.3rem 0.45rem;
  border-radius: 10px;
}

/* The tint is translucent, so each level of nesting is a shade darker. */
.bracketed { padding: 0.25rem 0.4rem; background: color-mix(in srgb, var(--foreground) 7%, transparent) }
.bracket { color: var(--muted-foreground); font: 1.3em/1 var(--mono) }
.operator { font: 700 0.95em var(--mono) }

.term {
  padding: 0.25rem 0.55rem 0.25rem 0.3rem;
  border: 1px solid var(--border);
  border-radius: 8px;
  background: var(--card);
  white-space: nowrap;
}

.term.tested { border-color: var(--tested); box-shadow: 0 0 0 1px var(--tested) }
.masking { background: color-mix(in srgb, var(--masking) 12%, transparent); box-shadow: 0 0 0 2px var(--masking) }
