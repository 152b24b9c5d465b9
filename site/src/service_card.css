.service { display: grid; gap: 0.5rem; align-content: start; padding: 1rem 1.125rem 1.125rem }
header { display: flex; align-items: center; gap: 0.5rem; margin: 0 }
hgroup { flex: 1; min-width: 0; gap: 0 }
h3 { font-size: 1rem }
hgroup p { margin: 0; font-size: 0.8125rem }

/* The rails at each side stand for the service's two ends. */
.ladder, .rung ol { margin: 0; padding: 0; list-style: none }
.ladder { position: relative; display: grid; gap: 0.625rem; padding: 0.25rem 5px }
.ladder::before, .ladder::after {
  content: "";
  position: absolute;
  inset-block: 0;
  width: 5px;
  border-radius: 3px;
  background: var(--rail);
}
.ladder::before { inset-inline-start: 0 }
.ladder::after { inset-inline-end: 0 }

.rung p { margin: 0 0.625rem 0.125rem; font-size: 0.8125rem; color: var(--muted-foreground) }
.rung b { color: var(--foreground); font-weight: 600 }
.rung ol { display: flex; flex-wrap: wrap; row-gap: 0.375rem }
.rung.is-up { --wire: 3px solid var(--up); --edge: var(--up) }
.rung.is-planned { --wire: 2px dashed var(--planned); --edge: var(--rail) }
.rung.is-down { --wire: 2px dashed var(--rail); --edge: var(--rail) }

.hop { display: flex; flex: 1 1 auto; align-items: center }
.hop::before, .hop::after { content: ""; flex: 1; min-width: 0.25rem; border-top: var(--wire) }
.hop .link-name { border-color: var(--edge); background: var(--card) }
.hop.is-down .link-name { border-color: var(--down); background: var(--down); color: var(--card) }
.hop.is-planned .link-name { border-color: var(--planned); background: var(--planned-fill); color: #3b2300 }
