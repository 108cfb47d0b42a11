.case-table { max-height: 30rem; margin-inline: 0; padding-inline: 0 }
.case-table :global(tr) { --row-background: var(--card) }
.case-table :global(th) { background: var(--card) }
.case-table :global(:is(th, td)) { height: auto; min-width: 0; padding: 0.3rem 0; text-align: center; white-space: normal }
.case-table :global(:is(th, td):first-child) { text-align: start }
.case-table :global(.letter) { margin-inline: 1px; background: color-mix(in srgb, var(--passed) 16%, transparent); color: var(--passed); font-size: 0.7rem }
.case-number { display: inline-flex; align-items: center; color: var(--muted-foreground) }
.case-number > span { min-width: 2ch; margin-inline-end: 0.1rem; text-align: end }

.value {
  display: inline-grid;
  place-items: center;
  width: 1.35rem;
  height: 1.35rem;
  border-radius: 5px;
  color: var(--muted-foreground);
  font: 700 0.8rem var(--mono);
}

.on { background: color-mix(in srgb, #2b95dd 24%, transparent); color: var(--foreground) }
.outcome { border-radius: 50%; box-shadow: inset 0 0 0 1px var(--muted-foreground) }
.outcome.on { background: #1c6ea4; box-shadow: none; color: white }
