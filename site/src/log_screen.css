.entries { margin: 0; padding: 0; list-style: none }
.entries li {
  display: flex;
  flex-wrap: wrap;
  gap: 0 1rem;
  padding: 0.4rem 0.875rem;
  border-inline-start: 3px solid var(--border);
}
.entries .deed-started { border-color: var(--primary) }
.entries .deed-reported { border-color: var(--down) }
.entries :is(.deed-finished, .deed-cleared) { border-color: var(--up) }
.entries time { flex: 0 0 11rem; font-variant-numeric: tabular-nums }
.entries p { flex: 1 1 16rem; margin: 0 }

/* A service as it was goes under its line's sentence. */
details { flex: 1 1 100%; min-width: 0; margin: 0; padding: 0; border: 0 }
@media (min-width: 48rem) {
  details { margin-inline-start: 12rem }
}
summary { width: fit-content; padding-block: 0.125rem; color: var(--muted-foreground); font-weight: normal }
summary b { font-weight: 600 }
dl {
  display: grid;
  grid-template-columns: fit-content(40%) 1fr;
  align-items: baseline;
  gap: 0.375rem 1rem;
  margin: 0.375rem 0;
}
dd { display: flex; flex-wrap: wrap; align-items: start; gap: 0.25rem; margin: 0 }
