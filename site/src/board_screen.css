.lanes { display: grid; gap: 1rem; grid-template-columns: repeat(auto-fit, minmax(min(14rem, 100%), 1fr)) }
.lane {
  display: grid;
  gap: 0.625rem;
  align-content: start;
  padding: 0.75rem 0.625rem 0.625rem;
  border-top: 3px solid var(--tone);
  border-radius: 0.25rem 0.25rem 0.75rem 0.75rem;
  background: color-mix(in srgb, var(--muted) 70%, transparent);
}
.lane h2 { margin: 0 0.375rem; font-size: 1rem }
#running { --tone: var(--primary) }
#ready { --tone: var(--up) }
#blocked { --tone: var(--down) }
.nothing { margin: 0; padding: 1.5rem 0.5rem; text-align: center }
.alert { max-width: none }
.alert a { color: inherit }
