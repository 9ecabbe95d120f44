.checker { display: grid; grid-template-columns: 1fr 15rem; align-items: center; gap: 1.75rem 3rem }
.checker form > * { margin-block: 0 }
.checker .row { flex-wrap: nowrap }
.checker input { flex: 1; min-width: 0; height: 3.5rem; font-size: 1.4rem; letter-spacing: .06em }
.checker button { height: 3.5rem; padding-inline: 1.75rem; font-size: 1.1rem }

.case-checker .row { align-items: end }
.case-checker label { flex: 1 1 9rem }
.case-checker :is(input, button) { height: 2.75rem; font-size: 1rem }

[role=status] { scroll-margin-block: 1rem }

/* With a search's icon and its button for clearing, twelve digits wouldn't fit on a phone. */
input { padding-inline: .75rem; background-image: none }
input::-webkit-search-cancel-button { display: none }

.can-base { width: 100%; filter: drop-shadow(0 .6rem .8rem #0003) }
.can-base circle { fill: #dfe2e3; stroke: #bcc2c5; stroke-width: 2 }
.can-base .seam { fill: #eef0f0; stroke: #a3aaae; stroke-width: 9 }
.can-base rect { fill: #fff8; stroke: #2f6b3a; stroke-width: 2; stroke-dasharray: 6 4 }
.can-base text { fill: #23292c; font-size: 25px; font-weight: 700; text-anchor: middle; dominant-baseline: central }
.can-base text.long { font-size: 15px }

@media (width < 44rem) {
  .checker { grid-template-columns: 1fr; gap: 1.25rem }
  .can-base { order: -1; width: 7rem }
}
