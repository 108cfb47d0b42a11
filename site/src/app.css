.page {
  display: grid;
  grid-template-columns: minmax(0, 1fr) 340px;
  align-items: start;
  gap: 1rem;
  max-width: 1300px;
  margin-inline: auto;
  padding: 0.9rem 1.25rem 2rem;
  outline: none;
}

main, aside { display: grid; grid-template-columns: minmax(0, 1fr); gap: 1rem }
.alert { margin: 0 }

.masthead { grid-column: 1 / -1; display: flex; flex-wrap: wrap; align-items: center; gap: 0.75rem 1.5rem }
h1 { display: flex; align-items: center; gap: 0.5rem; margin: 0; font-size: 1.5rem; letter-spacing: -0.02em }
.score { display: grid; margin: 0 0 0 auto; line-height: 1.25; text-align: end }
.score small { color: var(--muted-foreground) }

@media (max-width: 1240px) {
  .page { grid-template-columns: minmax(0, 1fr); max-width: 940px }
}

@media (max-width: 900px) {
  .page { padding-inline: 0.6rem }
}
