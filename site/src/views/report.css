.report {
  --tone: #9fb1c5;
  display: grid;
  grid-template-columns: auto 1fr;
  align-items: center;
  gap: 0.8rem;
  min-height: 4.4rem;
  padding: 0.6rem 1rem;
  border-radius: 10px;
  background: color-mix(in srgb, var(--tone) 12%, transparent);
  color: var(--tone);
}

.report :global(svg) { width: 1.4rem; height: 1.4rem }
.report p { margin: 0; color: var(--foreground); font-size: 0.9rem }
.report-passed { --tone: var(--passed) }
.report-masked { --tone: var(--masking) }
.report-invalid { --tone: var(--tested) }
.stale { --tone: #9fb1c5 }

/* The button stands beside the verdict, where it adds no height. */
.report:has(.swap) { grid-template-columns: auto 1fr auto }
.swap { border: 1px solid var(--tone); background: none }
.swap:hover { background: color-mix(in srgb, var(--tone) 18%, transparent) }

/* On a phone it goes above. If it were below, "Next rule" would move up under a second tap. */
@media (max-width: 620px) {
  .report:has(.swap) { grid-template-columns: auto 1fr }
  .swap { grid-area: 1 / 1 / auto / -1 }
}
