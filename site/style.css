@import "stet/look";

/* Green, amber and red say how the network is, so the app's own color is none of those. */
@palette { color: #2456c9; gray: cool }

:root {
  --up: light-dark(#15803d, #4ade80);
  --planned: light-dark(#b45309, #fbbf24);
  --planned-fill: #fbbf24;
  --down: light-dark(#c62828, #f87171);
  --rail: light-dark(#b4bdcc, #556072);
}

/* The board's three lanes need more room than the look gives a page. */
.shell > main { max-width: 84rem }
@media (min-width: 64rem) {
  .shell > header { padding-inline: max(2.5rem, (100% - 79rem) / 2) }
}

/* On a tablet, the bar has no room for the name or the icons. */
@media (max-width: 64rem) {
  .account .wide-only { display: none }
}
@media (min-width: 48rem) and (max-width: 64rem) {
  .shell > header nav svg { display: none }
}

main { overflow-wrap: anywhere }
.account { color: inherit; text-decoration: none; --gap: 0.5rem }
.badge { flex: none }
dialog form > * { margin-block: 0 }
.empty .row { margin-top: 0.75rem }
.notes { white-space: pre-wrap }
.search { max-width: 22rem }
.columns.top { align-items: start }
.tiles { display: grid; gap: 1rem; grid-template-columns: repeat(auto-fill, minmax(min(23rem, 100%), 1fr)) }

/* A form, and beside it a picture of what it would do. */
.editor { display: grid; gap: 2rem; align-items: start; grid-template-columns: repeat(auto-fit, minmax(min(24rem, 100%), 1fr)) }
.editor > form, .inline-form { max-width: none }

.inline-form { display: flex; flex-flow: row wrap; align-items: start; gap: 0.75rem }
.inline-form > :is(div, label) { flex: 1 1 12rem }
.inline-form > button { margin-top: 1.65rem }
.inline-form > .form-error { flex-basis: 100% }

/* A path's message is drawn in its box, where it needs a line of its own. */
.path-links .field-error { flex-basis: 100%; padding: 0 0.375rem 0.125rem }

.link-name {
  display: inline-flex;
  align-items: center;
  gap: 0.2rem;
  padding: 0.05rem 0.4rem;
  border: 1px solid var(--border);
  border-radius: 0.375rem;
  background: var(--muted);
  font: 500 0.75rem/1.5 ui-monospace, monospace;
}
.link-name svg { width: 0.75rem; height: 0.75rem; stroke-width: 3 }

/* Signing in */
.doorway { padding: 12vh 1rem 2rem }
.refusal { place-items: center; text-align: center }
.sign-in { width: 100%; max-width: 26rem; margin-inline: auto }
.sign-in h1 { display: flex; align-items: center; gap: 0.5rem }
.sign-in h1 svg { color: var(--primary-text) }
.signed-out { visibility: hidden }
.sign-in-again { width: 28rem; border: 0; background: none; box-shadow: none }
.sign-in-again[open] { display: grid; gap: 1rem }
.sign-in-again > .row { order: -1 }
.sign-in-again::backdrop { background: var(--background) }
