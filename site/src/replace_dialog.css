/* A trunk's services scroll, so that the buttons stay in reach. */
.changing {
  max-height: 35dvh;
  overflow-y: auto;
  padding: 0.5rem 0.75rem 0.5rem 1.75rem;
  border-radius: var(--radius);
  background: var(--muted);
  font-weight: 600;
}
.changing .warning { display: flex; align-items: center; gap: 0.375rem; font-weight: 400 }
