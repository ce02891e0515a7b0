ul {
  display: grid;
  grid-template-columns: max-content minmax(0, 13rem) max-content;
  column-gap: 0.6rem;
  margin: 0.3rem 0 0;
  padding: 0;
}

li {
  display: grid;
  grid-column: 1 / -1;
  grid-template-columns: subgrid;
  align-items: center;
  margin: 0;
  color: var(--soft-ink);
  font-size: 0.8rem;
  line-height: 1.2;
}
b { font-weight: inherit }
.fits { color: var(--suspect); font-weight: 700 }

svg { display: block; width: 100%; fill: none }
rect { fill: var(--tint) }
path, circle { stroke: currentColor; stroke-width: 1.2 }
.axis { stroke: var(--soft-ink); stroke-width: 0.5 }
circle, .range { fill: var(--sheet) }
.fits circle, .fits .range { fill: currentColor }
