.trace-map { display: grid; gap: .75rem; margin-inline: 0 }
.map-frame { max-height: 60vw; overflow: hidden; border: 1px solid var(--border); border-radius: var(--radius); background: var(--card) }
.map-frame svg { display: block; width: 100%; height: 100% }

/* The map opens zoomed in here. Dragging it doesn't scroll the page, so it mustn't fill the window. */
@media (width < 1000px) {
  .map-frame { max-height: 65svh }
}

text { dominant-baseline: central; fill: var(--foreground); font-weight: 600 }
.lane { fill: var(--secondary) }
.lane-name { fill: var(--muted-foreground) }

.batch rect { fill: var(--card); stroke: var(--input); stroke-width: 1.5 }
.batch text { text-anchor: middle }
.batch.indirect rect { fill: var(--destructive-soft); stroke: var(--destructive) }
.batch.indirect text { fill: var(--destructive) }
.batch.direct rect { fill: var(--destructive-fill); stroke: var(--destructive-fill) }
.batch.direct text { fill: var(--destructive-foreground) }

path { fill: none; stroke-width: 2; stroke-linecap: round; stroke-linejoin: round }
path.by-tank { stroke: var(--destructive) }
path.by-leftovers { stroke: var(--warning-mark); stroke-dasharray: 5 5 }
path.arrowhead { fill: var(--warning-mark) }
path.stopped { stroke: var(--water) }
path.drop { fill: var(--water); stroke: var(--card) }

.legend { display: flex; flex-wrap: wrap; gap: .25rem 1.25rem; color: var(--muted-foreground); font-size: .85rem }
.legend span { display: flex; align-items: center; gap: .4rem }
.legend :global(svg) { color: var(--water); fill: currentColor }
.key { width: 1.25rem }
.key.direct { height: .8rem; border-radius: 3px; background: var(--destructive-fill) }
.key.indirect { height: .8rem; border: 1.5px solid var(--destructive); border-radius: 3px; background: var(--destructive-soft) }
.key.by-tank { border-top: 2px solid var(--destructive) }
.key.by-leftovers { border-top: 2px dashed var(--warning-mark) }
