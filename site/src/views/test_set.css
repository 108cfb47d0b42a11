.reuse { display: grid; place-items: center; width: 1.5rem; height: 1.5rem; min-height: 0; border-radius: 6px; color: var(--primary-text) }
.reuse:hover { background: var(--border) }
