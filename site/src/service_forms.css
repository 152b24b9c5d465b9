.path-fields {
  display: grid;
  grid-template-columns: 1fr auto;
  gap: 0.5rem;
  padding: 0.75rem;
  border-radius: var(--radius);
  background: var(--muted);
}
.path-fields input { font-weight: 600 }
.path-links { grid-column: 1 / -1 }
