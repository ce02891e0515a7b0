header { display: flex; align-items: baseline; justify-content: space-between }

ul { margin: 0.45rem 0 0.8rem; padding: 0; border-top: 1px solid var(--rule) }
li { display: flex; align-items: center; margin: 0; border-bottom: 1px solid var(--rule) }

.entry {
  display: grid;
  flex: 1;
  grid-template-columns: 4.3rem 1fr;
  align-items: center;
  gap: 0;
  min-height: 2.2rem;
  padding-left: 0.5rem;
  font-size: 0.85rem;
  line-height: 1.2;
  text-align: start;
}
.entry span { color: var(--soft-ink) }
button.entry:hover b { text-decoration: underline }
.crossed-off .entry { grid-template-columns: 7.5rem 1fr }

.blank b { color: var(--soft-ink); font: italic 0.9rem var(--serif) }
.to-recheck b {
  color: var(--suspect);
  text-decoration: underline wavy 1px;
  text-underline-offset: 3px;
}
.open { background: var(--sheet); box-shadow: inset 2px 0 var(--ink) }

footer { display: flex; flex-wrap: wrap; gap: 0.5rem }
