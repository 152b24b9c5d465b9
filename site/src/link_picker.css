.picker { display: grid; gap: 0.5rem }
.choices { max-height: 19rem; overflow-y: auto; border: 1px solid var(--border); border-radius: var(--radius) }
.choices > * { display: flex; align-items: center; gap: 0.625rem; width: auto; margin: 0; padding: 0.4rem 0.75rem }
.choices label:hover, .choices label:has(:checked) { background: var(--accent) }
.choices input { margin: 0 }
.note { flex: 1; font-size: 0.8125rem }
