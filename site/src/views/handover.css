h3 { font-size: 1.15rem }
.sheets { display: grid; grid-template-columns: repeat(auto-fit, minmax(min(100%, 20rem), 1fr)); align-items: start; gap: 1.25rem }
.suspects { display: grid; gap: 0.5rem }
.suspect { display: flex; align-items: center; gap: 0.6rem; min-height: 3.3rem; padding: 0.4rem 0.75rem; border: 1px solid var(--border); border-radius: 10px }
.suspect:has(:checked) { border-color: var(--tested); background: color-mix(in srgb, var(--tested) 12%, transparent) }
.suspect input { margin: 0 }
.about { display: grid; flex: 1 }
