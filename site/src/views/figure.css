/* It covers the miniature machine until it scrolls away. */
figure { position: relative; z-index: 3; margin: 0.7rem 0 0; border-top: 2px solid var(--ink); background: var(--page) }

/* The labels can't be read much below this width, so a narrower screen scrolls sideways. */
#scroller { overflow-x: auto }
.plate { min-width: 70rem }

/* A browser doesn't slide to a focused label that's partly in sight, so only the middle counts. */
#scroller { scroll-padding-inline: 49% }

.sections { display: flex; border-bottom: 1px solid var(--rule) }
.sections button {
  display: flex;
  flex-wrap: wrap;
  align-items: baseline;
  justify-content: start;
  gap: 0 0.6rem;
  width: 25%;
  padding: 0.2rem 0;
  border-radius: 0;
  color: var(--soft-ink);
  font-size: 0.78rem;
}
.sections button + button, .group + .group { padding-left: 0.35rem; border-left: 1px dotted var(--soft-ink) }
.sections .kicker { color: var(--ink) }

.labels { display: flex }
.group { display: flex; flex-direction: column }

/* The sections' buttons don't slide with the drawing, so each column names its own section. */
.group .kicker { position: sticky; left: 0; align-self: start; padding-right: 0.5rem; font-size: 0.66rem }

/* A row has room for its longest reason, so that the page doesn't jump as parts are ruled out. */
.members { display: grid; flex: 1; grid-auto-flow: column; grid-auto-columns: minmax(0, 1fr); min-height: 3.5rem }

.label {
  display: flex;
  position: relative;
  flex-direction: column;
  align-items: stretch;
  gap: 0;
  border-radius: 0;
  text-align: start;
  white-space: normal;
  margin-right: 0.35rem;
  padding: 0.2rem 0;
  font-size: 0.78rem;
  line-height: 1.2;
}
.label b { color: var(--suspect); font-size: 0.82rem }
.above .label { justify-content: end; border-bottom: 1px solid }
.below .label { justify-content: start; border-top: 1px solid }

.labels .label.out { border-color: var(--rule); color: var(--soft-ink) }
.out b {
  color: inherit;
  font-weight: 400;
  text-decoration: line-through;
  text-decoration-thickness: 0.5px;
}
.out span { font: italic 0.82rem/1.12 var(--serif) }

figcaption {
  display: flex;
  align-items: baseline;
  justify-content: space-between;
  gap: 1rem;
  margin: 0;
  color: var(--soft-ink);
  font-size: 0.8rem;
  line-height: 1.35;
}
figcaption button { flex: none; color: inherit; font: inherit }

@media (width >= 88rem) {
  .members { min-height: 4.25rem }
}

@media (prefers-reduced-motion: reduce) {
  figcaption button { display: none }
}

/* With the whole drawing in sight, each section's button heads its column, and has nowhere to slide
   it. figure.stet tells this from the hidden headings. */
@media (width >= 75rem) {
  .sections button { width: var(--share); pointer-events: none }
  .group .kicker { display: none }
}
