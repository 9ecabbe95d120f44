@import "stet/look";

/* Bean green on the warm paper of a can's label. Red is kept for what's suspect. */
@palette { color: #2f6b3a; gray: warm }

:root { --font-stamp: ui-monospace, "SF Mono", Menlo, Consolas, "DejaVu Sans Mono", monospace }

/* Signing in */
.sign-in { width: 100%; max-width: 24rem; margin-inline: auto }
.signed-out { visibility: hidden }
.sign-in-again { width: 26rem; border: 0; background: none; box-shadow: none }
.sign-in-again[open] { display: grid; gap: 1rem }
.sign-in-again > .row { order: -1 }
.sign-in-again::backdrop { background: var(--background) }
fieldset[name=code] { display: contents }

/* The desk */
.columns { align-items: start }
.me { flex-wrap: nowrap; --gap: .5rem }
.me a { display: grid; min-width: 0; color: inherit; text-decoration: none; line-height: 1.25 }
.me small { color: var(--muted-foreground); text-transform: capitalize }
.tanks { display: grid; grid-template-columns: repeat(auto-fill, minmax(17rem, 1fr)); gap: 1rem; padding: 0; list-style: none }
