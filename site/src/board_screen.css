.lanes { display: grid; gap: 1rem; grid-template-columns: repeat(auto-fit, minmax(min(14rem, 100%), 1fr)) }
.lane {
  display: grid;
  gap: 0.625rem;
  align-content: start;
  padding: 0.75rem 0.625rem 0.625rem;
  border-top: 3px solid var(--tone);
  border-radius: 0.25rem 0.25rem 0.75rem 0.75rem;
  background: color-mix(in srgb, var(--muted) 70%, transparent);
}
.lane h2 { margin: 0 0.375rem; font-size: 1rem }
#running { --tone: var(--primary) }
#ready { --tone: var(--up) }
#blocked { --tone: var(--down) }
.nothing { margin: 0; padding: 1.5rem 0.5rem; text-align: center }
.alert { max-width: none }
.alert a { color: inherit }

/* An outage is solid red, where a last path is only a tint of amber. */
#outages { display: grid; gap: 0.625rem; padding: 0.75rem 0.625rem 0.625rem; border: 0; border-radius: 0.75rem; background: #b91c1c }
#outages > * { margin: 0 }
#outages h2 { display: flex; align-items: center; gap: 0.5rem; margin: 0 0.375rem; color: white; font-size: 1.25rem }
#outages .tiles { gap: 0.625rem }
#outages details { padding: 0; border: 0 }
#outages summary { width: fit-content; margin: 0 0.375rem; padding-block: 0.25rem; color: white; outline-color: white; --muted-foreground: white }
#outages details .tiles { margin: 0.625rem 0 0 }

#faults { display: grid; gap: 0.625rem; padding: 0 0.625rem; border: 0 }
#faults > * { margin: 0 }
#faults h2 { margin-inline: 0.375rem; font-size: 1rem }
#faults .tiles { gap: 0.625rem }
