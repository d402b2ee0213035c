.followed {
  display: flex;
  align-self: center;
  align-items: center;
  gap: 0.5rem;
  padding: 0.2rem 0.3rem 0.2rem 0.9rem;
  border-radius: 12px;
  background: var(--paper);
}
p { display: flex; flex-wrap: wrap; align-items: center; gap: 0.2rem 0.4rem; margin: 0 }
span {
  padding: 0 0.4rem;
  border-radius: 7px;
  background: var(--fact-tint);
  color: var(--fact-ink);
  font-size: 0.85rem;
}
button { flex: none }

/* A phone has room for one line, which scrolls sideways. */
@media (width < 900px) {
  .followed { max-width: 100%; font-size: 0.85rem }
  p { flex-wrap: nowrap; overflow-x: auto; white-space: nowrap }
}
