.trimming { display: grid; gap: 0.7rem }
.row-action { display: grid; place-items: center; width: 1.5rem; height: 1.5rem; min-height: 0; border-radius: 6px; color: var(--primary-text) }
.row-action:hover { background: var(--border) }
