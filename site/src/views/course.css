.course { display: grid; flex: 1; grid-template-columns: repeat(6, minmax(0, 1fr)); gap: 0.25rem }
.stage { display: grid; justify-content: stretch; gap: 0; padding: 0.4rem 0.5rem; border-radius: 8px; color: var(--muted-foreground); line-height: 1.25; text-align: start }
.stage:hover, .stage[aria-current="step"] { background: var(--card); color: var(--foreground) }
.stage[aria-current="step"] { box-shadow: 0 0 0 1px var(--border) }

.track, .track span { display: block; height: 4px; border-radius: 2px }
.track { margin-bottom: 0.3rem; background: color-mix(in srgb, var(--foreground) 14%, transparent) }
.track span { background: var(--passed); transition: width 400ms }
.stage[aria-current="step"] .track { background: color-mix(in srgb, var(--passed) 22%, transparent) }

.debrief { border-color: var(--passed) }
.debrief h2 { color: var(--passed) }

@media (max-width: 1000px) {
  .course { flex-basis: 100%; order: 1 }
}

@media (max-width: 620px) {
  .course { grid-template-columns: repeat(6, auto); gap: 0 }
  .stage { padding-inline: 0.3rem; font-size: 0.75rem }
  .stage small { display: none }
}

@media (forced-colors: active) {
  .track span { background: CanvasText }
  .stage[aria-current="step"] { background: Highlight; color: HighlightText }
  .stage[aria-current="step"] .track span { background: HighlightText }
}
