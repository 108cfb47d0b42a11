ul { display: grid; gap: 0.4rem; margin: 0; padding: 0; list-style: none }
.trap { display: grid; margin: 0; padding: 0.5rem 0.7rem; border-radius: 10px; background: var(--muted) }
.trap small { color: var(--muted-foreground) }

.pattern { font: 700 0.8rem/1.8 var(--mono); word-spacing: -0.25em }
.pattern > span { white-space: nowrap }
.key { display: flex; flex-wrap: wrap; gap: 0 0.75rem; color: var(--muted-foreground); font-size: 0.75rem }
i { display: inline-block; width: 0.95em; height: 0.95em; border-radius: 50%; background: var(--tested); vertical-align: -0.12em }
.masker { color: var(--masking) }
.masker i { border-radius: 2px; background: var(--masking) }

@media (forced-colors: active) {
  i, .masker i { background: CanvasText }
}
