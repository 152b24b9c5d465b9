.verdict {
  display: flex;
  gap: 0.5rem;
  margin: 0;
  padding: 0.5rem 0.625rem;
  border-radius: 0.5rem;
  background: color-mix(in srgb, var(--tone) 9%, transparent);
}
.verdict > :global(svg) { flex: none; margin-top: 0.15rem; color: var(--tone) }
.is-safe { --tone: var(--up) }
.is-tight { --tone: var(--planned); background: color-mix(in srgb, var(--planned-fill) 15%, transparent) }
.is-blocked { --tone: var(--down) }
p { margin: 0 }
p + p { margin-top: 0.2rem; font-size: 0.8125rem }
details .verdict { margin-top: 0.5rem }
details { margin: 0 }
