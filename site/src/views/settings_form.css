.settings { width: 34rem; max-width: calc(100vw - 1rem); padding: 0; overflow: hidden; background: var(--page) }

/* Only the entries scroll, so that Save stays in sight. */
form { display: flex; flex-direction: column; gap: 0; max-width: none; max-height: calc(100dvh - 4rem) }
form > * { margin: 0; padding: 0.75rem clamp(0.6rem, 3vw, 1.25rem) }

header { display: flex; align-items: center; justify-content: space-between; border-bottom: 1px solid var(--rule) }
h2 { font-size: 1.6rem }
h3 { margin-bottom: 0.2rem; font-size: 1.15rem }
.entry + h3 { margin-top: 1.25rem }

.entries { min-height: 0; overflow-y: auto; scroll-padding-block: 3.5rem }

.entry {
  display: grid;
  grid-template-columns: minmax(0, 1fr) repeat(2, clamp(4.6rem, 22vw, 6.5rem)) 2rem;
  align-items: center;
  gap: 0.2rem 0.4rem;
  padding: 0.3rem 0;
  border-bottom: 1px solid var(--rule);
  line-height: 1.2;
}
.entry small { display: block }
.entry button { grid-column: 4 }

/* These stay in sight, so that a diameter isn't typed as a size. */
.captions { position: sticky; top: -0.75rem; z-index: 1; align-items: end; background: var(--page); text-align: end }

input { width: 100%; min-width: 0; padding-inline: 0.4rem; text-align: end }
input[aria-invalid="true"] { border-color: var(--suspect) }
.problem { grid-column: 1 / -1; color: var(--suspect); font-size: 0.85rem }

.notice { padding-block: 0.5rem; border-top: 1px solid var(--rule) }

footer { display: flex; gap: 0.5rem; border-top: 1px solid var(--rule) }
footer .ghost { margin-right: auto }
