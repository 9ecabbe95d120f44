@import "stet/look";

/* Bean green on the warm paper of a can's label. Red is kept for what's suspect. */
@palette { color: #2f6b3a; gray: warm }

:root {
  --font-stamp: ui-monospace, "SF Mono", Menlo, Consolas, "DejaVu Sans Mono", monospace;
  --water: light-dark(#14618f, #86c8f0);
  --water-soft: light-dark(#e3f1fa, #15303f);
}

.refusal { display: grid; justify-items: center; gap: 1.5rem; padding: 3rem 1rem; text-align: center }

/* Signing in */
.sign-in { width: 100%; max-width: 24rem; margin-inline: auto }
.signed-out { visibility: hidden }
.sign-in-again { width: 26rem; border: 0; background: none; box-shadow: none }
.sign-in-again[open] { display: grid; gap: 1rem }
.sign-in-again > .row { order: -1 }
.sign-in-again::backdrop { background: var(--background) }

/* What shoppers see */
.storefront { --gutter: max(1.25rem, (100% - 50rem) / 2); font-size: 1rem; overflow-wrap: anywhere }
.storefront > header { flex-wrap: nowrap; padding: 1rem var(--gutter); border-bottom: 5px solid #e3b23c; background: #24522d }
.storefront > header a { color: white; white-space: nowrap }
.storefront > main { display: grid; gap: 2rem; padding: clamp(1.5rem, 5vw, 3rem) var(--gutter) }
.storefront :is(h1, h2, .wordmark) { font-family: Georgia, "Times New Roman", serif }
.storefront h1 { font-size: clamp(2rem, 6vw, 3rem); line-height: 1.1 }
.storefront .sign-in h1 { font-size: 1.75rem }
.storefront h2 { font-size: 1.5rem }
.storefront h3 { font-size: 1.1rem }
.wordmark { display: flex; align-items: center; gap: .6rem; font-size: 1.25rem; font-weight: 700; text-decoration: none }

@media print {
  .storefront > header, .unprinted { display: none }
}

/* The desk */
.columns { align-items: start; --column-width: 19rem }
.alert { max-width: none }
.row-link { font-weight: 600 }
.invitation { min-width: min(20rem, 100%) }
.me { flex-wrap: nowrap; --gap: .5rem }
.me a { display: grid; min-width: 0; color: inherit; text-decoration: none; line-height: 1.25 }
.me small { color: var(--muted-foreground); text-transform: capitalize }
.tanks { display: grid; grid-template-columns: repeat(auto-fill, minmax(17rem, 1fr)); gap: 1rem; padding: 0; list-style: none }
.stamp { font-family: var(--font-stamp); font-size: .95em; white-space: nowrap }
.badge.cleaned { color: var(--water); background: var(--water-soft) }

/* A batch's sheet */
form.batch-sheet { max-width: 48rem; gap: 1.75rem }
.batch-sheet fieldset { display: grid; grid-template-columns: repeat(auto-fit, minmax(min(18rem, 100%), 1fr)); gap: 1rem; align-items: start }
.batch-sheet legend { width: 100%; margin-bottom: .75rem; padding-bottom: .4rem; border-bottom: 1px solid var(--border); font-size: 1.05rem; font-weight: 600 }
.whole-row { grid-column: 1 / -1 }
.picker { display: grid; gap: .375rem }
.facts { display: flex; flex-wrap: wrap; justify-content: space-between; gap: 1rem 2.5rem }
.facts dt { color: var(--muted-foreground); font-size: .85rem }
.facts dd { margin: .15rem 0 0; font-weight: 500 }

/* Who did what, newest first */
.timeline { display: grid; padding: 0; list-style: none }
.timeline li { position: relative; display: grid; gap: .15rem; margin: 0 0 0 .3rem; padding: 0 0 1.25rem 1.25rem; border-inline-start: 2px solid var(--border); overflow-wrap: anywhere }
.timeline li:last-child { border-color: transparent; padding-bottom: 0 }
.timeline li::before { content: ""; position: absolute; inset-inline-start: -6px; top: .35rem; width: 10px; height: 10px; border-radius: 50%; background: var(--input) }
.timeline small { color: var(--muted-foreground) }
.timeline q { font-style: italic }

/* A recall */
.recall { --tone: var(--input); border-inline-start: 5px solid var(--tone) }
.recall.published { --tone: var(--destructive-fill) }
.recall:is(.flagged, .out_of_date) { --tone: var(--warning-mark); background: var(--warning-soft) }
.recall .badge { outline: 1px solid }
.finding { overflow-wrap: anywhere }
.recall > .finding { outline: 1px solid var(--warning-mark) }
.recall .stats { margin-block: 0 }
.recall + .stats { margin-top: 2rem }
.stats .tank-names { font-size: 1.2rem; line-height: 1.6 }
.recall .row:not(:has(*)) { display: none }
.difference .ranges li { padding: .15rem .5rem; font-size: .9rem }
.releases .ranges li { border-color: var(--input); background: var(--card); color: var(--foreground) }
dialog.publishing { width: 40rem }
hgroup.plain > p { margin-block: .75rem }
#start-here { outline: none; scroll-margin-top: 2rem }

/* Stores and shipments */
.contact { white-space: pre-line; overflow-wrap: anywhere }
main hgroup, dialog :is(h2, .alert), .mark, td .row-link { overflow-wrap: anywhere }
.mark { display: block; font-weight: 500 }
.destinations td { vertical-align: baseline }
.destinations td p, .told-of p { margin: 0 }
.destinations td > div, .told-of { display: grid; gap: .35rem }
#pick-store { width: 100% }
.destinations .stamp { display: inline-block; white-space: normal }
.destinations td a { font-weight: 600 }
.destinations .contact { color: var(--muted-foreground) }
.void :is(strong, .stamp) { color: var(--muted-foreground); text-decoration: line-through }

@media (width >= 48rem) {
  .destinations td { padding-block: .75rem }
}

.follow-up { --gap: .25rem 2rem; font-weight: 500 }

/* A trace */
.ranges { display: flex; flex-wrap: wrap; gap: .5rem; padding: 0; list-style: none }
.ranges li { margin: 0; padding: .35rem .75rem; border: 1px solid color-mix(in srgb, var(--destructive) 30%, transparent); border-radius: var(--radius); background: var(--destructive-soft); color: var(--destructive); font-size: 1.1rem; font-weight: 600 }
.steps > li { display: grid; grid-template-columns: minmax(0, 4fr) minmax(0, 5fr) minmax(max-content, 2fr); align-items: start; gap: .5rem 1.5rem }
.steps a { font-weight: 600 }
.steps .cans { text-align: end }
.causes p { display: flex; align-items: center; gap: .5rem }
.causes svg { flex: none; color: var(--destructive) }
.spared .causes svg { color: var(--water) }

@media (width < 48rem) {
  .steps > li { grid-template-columns: 1fr }
  .steps .cans { text-align: start }
}
