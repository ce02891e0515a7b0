svg { display: none; fill: none; stroke: var(--rule); stroke-width: 3 }
g { transition: stroke 0.6s }
.suspect { stroke: var(--suspect) }
.suspect .solid { fill: var(--tint) }
.paper { stroke: var(--ink) }

/* It starts out hidden under the large drawing, so that it takes no room on the first screen. */
@media (width < 40rem) and (height > 34rem) {
  svg {
    display: block;
    position: sticky;
    top: 0;
    z-index: 2;
    width: 100%;
    height: var(--overview-height);
    margin-top: calc(-1 * var(--overview-height));
    background: var(--page);
  }
}
