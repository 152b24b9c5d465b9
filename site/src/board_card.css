article { display: grid; gap: 0.625rem; align-content: start; margin: 0; padding: 0.875rem 1rem }
h3 { margin: 0; font-size: 0.9375rem }
h3 :global(a) { color: inherit; text-decoration: none }
h3 :global(a:hover) { text-decoration: underline }
.row { --gap: 0.375rem; margin: 0 }
.byline { flex: 1 1 6rem; margin: 0; font-size: 0.8125rem }
