em, b { color: var(--suspect); font-style: normal }

li > button { justify-self: start; margin-top: 0.3rem }
h3 ~ h3 { margin-top: 0.4rem }

.more {
  display: flex;
  flex-wrap: wrap;
  align-items: center;
  gap: 0.5rem;
  margin-top: 0.9rem;
  font-size: 0.9rem;
}
