section.practice { flex-basis: 19.5rem; outline: none }

header { display: flex; align-items: baseline; justify-content: space-between }
header button { color: inherit; font-size: 0.8rem }

.story, .outcome { margin: 0.4rem 0 0.6rem; font: italic 0.95rem/1.3 var(--serif) }
.outcome { font-style: normal; font-weight: 700 }

.close-up {
  display: flex;
  align-items: center;
  gap: 0.9rem;
  margin: 0;
  padding-top: 0.7rem;
  font-size: 0.88rem;
  line-height: 1.35;
}
