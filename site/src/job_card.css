.job { display: grid; gap: 0.625rem; margin: 0; padding: 0.875rem 1rem }
h3 { margin: 0; font-size: 0.9375rem }
h3 a { color: inherit; text-decoration: none }
h3 a:hover { text-decoration: underline }
.row { --gap: 0.375rem; margin: 0 }
.byline { flex: 1 1 6rem; margin: 0; font-size: 0.8125rem }
.timing { display: grid; gap: 0.3rem; margin: 0 }
.timing p {
  display: flex;
  flex-wrap: wrap;
  align-items: center;
  justify-content: space-between;
  margin: 0;
  font-size: 0.8125rem;
}
progress { width: 100%; height: 0.3rem }
