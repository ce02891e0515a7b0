@import "stet/look";

@palette { color: #c8361d; gray: warm; buttons: ink }

/* The page is newsprint and ink. Its one accent is kept for whatever is under suspicion. */
:root {
  --page: light-dark(#faf7f0, #191715);
  --sheet: light-dark(#fffefb, #24211e);
  --ink: light-dark(#1f1c19, #ece7dd);
  --soft-ink: light-dark(#6b645a, #a8a094);
  --rule: light-dark(#d6cfc1, #46413a);
  --suspect: light-dark(#c2331a, #ff8466);
  --tint: color-mix(in srgb, var(--suspect) 13%, var(--page));
  --serif: Georgia, "Liberation Serif", "Times New Roman", serif;
  --overview-height: 5rem;

  --background: var(--page);
  --foreground: var(--ink);
  --ring: var(--ink);
  --font-sans: "Helvetica Neue", Arial, "Liberation Sans", sans-serif;
  --font-heading: var(--serif);
  --radius: 2px;
}

/* This keeps whatever is focused or scrolled to from ending up under the miniature machine. */
html { scroll-padding-block: calc(var(--overview-height) + 0.5rem) 0.5rem }

body { background: var(--page); color: var(--ink) }

main { max-width: 92rem; margin: 0 auto; padding: 1.1rem clamp(1rem, 2.5vw, 2.25rem) 2rem }

p { margin: 0 }

h1, h2, h3 { margin: 0; font-family: var(--serif); font-weight: 700; line-height: 1.12 }

.kicker {
  color: var(--soft-ink);
  font: 700 0.72rem/1.3 var(--font-sans);
  letter-spacing: 0.09em;
  text-transform: uppercase;
}

.masthead { display: flex; flex-wrap: wrap; align-items: baseline; gap: 0.3rem 1.5rem }
.masthead h1 { font-size: clamp(1.7rem, 3vw, 2.4rem); letter-spacing: -0.015em }
.masthead p { flex: 1 1 20rem; color: var(--soft-ink); font: 1.08rem/1.3 var(--serif) }
.tools { display: flex; flex-wrap: wrap; align-items: center; gap: 0.3rem 0.4rem }
.tools strong { font: italic 700 0.9rem var(--serif) }

/* A notice about the settings. It can stand under the masthead, on the stage or in their form. */
.notice { font-size: 0.85rem; font-weight: 700; line-height: 1.25 }
.notice button { flex: none }
.masthead + .notice, #stage .notice { padding-left: 0.5rem; border-left: 3px solid }
.masthead + .notice { margin-top: 0.5rem; font-weight: 400 }
#stage .notice { display: flex; align-items: center; gap: 0.75rem; margin-bottom: 0.5rem }

.desk {
  display: flex;
  flex-wrap: wrap;
  gap: 1.75rem 2rem;
  margin-top: 0.4rem;
  padding-top: 1rem;
  border-top: 1px solid var(--ink);
}

.desk > * { flex: 1 1 16.5rem; min-width: 0 }

#stage { flex: 100 1 28rem; container-type: inline-size; outline: none }
#stage h2 { margin: 0.2rem 0 0.35rem; font-size: clamp(1.4rem, 2.2vw, 1.85rem) }

.advice { margin-bottom: 0.8rem; font: 1.02rem/1.35 var(--serif) }
.aside { color: var(--soft-ink); font-size: 0.8rem; line-height: 1.35 }

.checks {
  display: grid;
  grid-template-columns: repeat(auto-fit, minmax(min(15rem, 100%), 1fr));
  gap: 0.75rem;
  margin: 0;
  padding: 0;
}
.checks > li {
  display: grid;
  align-content: start;
  gap: 0.35rem;
  margin: 0;
  padding: 0.85rem 1rem;
  border: 1px solid var(--rule);
  background: var(--sheet);
  font-size: 0.92rem;
  line-height: 1.35;
}
.checks h3 { font-size: 1.2rem }

/* A focused button brings the text above it into sight, since that says which part it's for. */
.checks button { scroll-margin-top: min(18rem, 50vh) }

.small-print {
  display: grid;
  grid-template-columns: repeat(auto-fit, minmax(min(17rem, 100%), 1fr));
  gap: 0.8rem 2rem;
  margin-top: 1.75rem;
  padding-top: 0.8rem;
  border-top: 1px solid var(--rule);
}

/* A phone's first screen has to reach the first choice. */
@media (width < 40rem) {
  main { padding-top: 0.6rem }
  .masthead p { font-size: 0.95rem }
  .desk { padding-top: 0.6rem }
}
