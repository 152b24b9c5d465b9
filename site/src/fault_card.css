.fault { border-inline-start: 3px solid var(--down) }
