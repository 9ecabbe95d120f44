.answer { --tone: var(--warning); --tint: var(--warning-soft) }
.answer.recalled { --tone: var(--destructive); --tint: var(--destructive-soft) }
.answer.clear { --tone: var(--success); --tint: var(--success-soft) }

.answer { display: flex; gap: 1rem; padding: clamp(1rem, 3vw, 1.5rem); border: 2px solid var(--tone); border-radius: 1rem; background: var(--tint) }
.answer :global(svg) { flex: none; width: 2rem; height: 2rem; color: var(--tone) }
.answer .stack { --gap: .5rem }
.answer h2 { color: var(--tone); font-size: 1.5rem }
.answer .products { margin-block: 0 }

/* A range of twelve-digit numbers is wider than the card on a phone, so it may break at its dash. */
.answer :global(.ranges li) { border-color: var(--tone); background: var(--card); color: var(--tone); white-space: normal }
