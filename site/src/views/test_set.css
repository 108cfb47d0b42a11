.trimming { display: grid; gap: 0.7rem; outline: none }
.advice { display: grid; gap: 0.15rem; padding: 0.5rem 0.7rem; border-radius: 10px; background: var(--muted) }
.row-action { display: grid; place-items: center; width: 1.5rem; height: 1.5rem; min-height: 0; border-radius: 6px; color: var(--primary-text) }
.row-action:hover { background: var(--border) }

/* Six conditions and two buttons to a row need all of a phone's width. */
@media (max-width: 400px) {
  .test-set { padding-inline: 0.6rem }
}
