.part-card { width: 42rem; max-width: calc(100vw - 1.5rem); background: var(--page) }

header { display: flex; flex-wrap: nowrap; align-items: start; justify-content: space-between; gap: 1rem }
h2 { margin: 0.2rem 0 0; font-size: 1.8rem }
.range { margin-top: 0.3rem }
.advice + p { margin-bottom: 0.8rem }
h3 { font-size: 1.15rem }

article {
  padding-top: 0.8rem;
  border-top: 1px solid var(--rule);
  color: var(--soft-ink);
  font-size: 0.88rem;
}
.suspect { color: var(--ink) }
.standing { white-space: nowrap }
.suspect .standing { color: var(--suspect) }

dl {
  display: grid;
  grid-template-columns: repeat(auto-fill, minmax(8rem, 1fr));
  gap: 0.45rem 1rem;
  margin: 0.6rem 0;
  line-height: 1.25;
}
dt { margin: 0; color: var(--soft-ink); font-size: 0.75rem; font-weight: 400 }
dd { margin: 0 }
dd:has(+ .clash) { text-decoration: line-through }
.clash { color: var(--ink); font: italic 0.9rem/1.2 var(--serif) }
