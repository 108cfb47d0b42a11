ol { margin: 0; padding-inline-start: 1.4rem }
li { margin: 0 }
h3 { margin: 0; font-size: 1rem }

/* "Close" has the focus, and would otherwise scroll a phone to the end of the help. */
footer { position: sticky; bottom: 0; background: var(--card); box-shadow: 0 0.75rem 0 1.25rem var(--card) }
