.poster { --tone: var(--destructive-fill); --inset: clamp(1rem, 4vw, 2.5rem); display: grid; gap: 1.5rem; padding: 0 var(--inset) var(--inset); border: 3px solid var(--tone); border-radius: .75rem; background: var(--card) }
.poster.withdrawn { --tone: #66625c }
.banner { margin-inline: calc(-1 * var(--inset)); padding: .9rem var(--inset); background: var(--tone); color: white; font-size: 1.4rem; font-weight: 700; letter-spacing: .12em; text-transform: uppercase; print-color-adjust: exact }
.poster h1 { font-size: clamp(1.6rem, 5vw, 2.25rem) }
.poster section { display: grid; gap: .5rem; white-space: pre-line }
.poster h2 { color: var(--muted-foreground); font-size: .85rem; letter-spacing: .08em; text-transform: uppercase }
