.entries { margin: 0; padding: 0; list-style: none }
.entries li {
  display: flex;
  flex-wrap: wrap;
  gap: 0 1rem;
  padding: 0.4rem 0.875rem;
  border-inline-start: 3px solid var(--border);
}
.entries .deed-started { border-color: var(--primary) }
.entries .deed-finished { border-color: var(--up) }
.entries time { flex: 0 0 11rem; font-variant-numeric: tabular-nums }
.entries p { flex: 1 1 16rem; margin: 0 }
