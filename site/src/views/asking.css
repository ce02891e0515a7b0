.choices { display: grid; grid-auto-flow: column; grid-auto-columns: minmax(0, 1fr); gap: 0.75rem }

.choice {
  display: grid;
  align-content: start;
  justify-content: stretch;
  gap: 0.4rem;
  padding: 0.7rem 0.85rem;
  border: 1px solid var(--rule);
  background: var(--sheet);
  font-size: 0.85rem;
  line-height: 1.3;
  text-align: start;
  white-space: normal;
}
.choice b { display: block; font: 700 1.15rem/1.35 var(--serif) }
.choice small { display: block; margin-top: 0.25rem; color: var(--soft-ink); font-size: 0.78rem }
.choice[aria-current] { border-color: var(--ink); box-shadow: inset 0 0 0 1px var(--ink) }

@media (hover: hover) {
  .choice:hover { border-color: var(--ink) }
}

footer {
  display: flex;
  flex-wrap: wrap;
  align-items: center;
  gap: 0.5rem 0.75rem;
  margin-top: 0.8rem;
}
footer .aside:first-of-type { flex: 1 0 auto }

@container (max-width: 30rem) {
  .choices { grid-auto-flow: row; gap: 0.5rem }
  .choice {
    grid-template-columns: 6.5rem 1fr;
    align-items: center;
    gap: 0.8rem;
    padding: 0.5rem 0.7rem;
  }
}
