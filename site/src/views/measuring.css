.measuring {
  display: grid;
  grid-template-columns: repeat(auto-fit, minmax(min(19rem, 100%), 1fr));
  align-items: start;
  gap: 0.8rem 1.5rem;
  min-height: 10rem;
  padding: 0.85rem;
  border: 1px solid var(--rule);
  background: var(--sheet);
}

form {
  display: grid;
  grid-template-columns: repeat(3, minmax(0, 1fr));
  align-items: end;
  gap: 0.7rem;
}
label { margin: 0; font-size: 0.8rem }
input { width: 100%; min-width: 0; font-size: 1.1rem }
input:user-invalid { border-color: var(--suspect) }
button { grid-column: 1 / -1; justify-self: stretch }

svg { width: 100%; max-width: 24rem; margin: auto; fill: none }
path { stroke: var(--ink); stroke-width: 0.7 }
.paper { fill: var(--page) }
circle { fill: var(--suspect) }
text { fill: var(--ink); font: italic 13px var(--serif) }
