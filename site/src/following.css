.followed {
  display: flex;
  align-self: center;
  align-items: center;
  gap: 0.5rem;
  padding: 0.2rem 0.3rem 0.2rem 0.9rem;
  border-radius: 12px;
  background: var(--paper);
}
p { display: flex; flex-wrap: wrap; align-items: center; gap: 0.2rem 0.4rem; margin: 0 }
span {
  padding: 0 0.4rem;
  border-radius: 7px;
  background: var(--fact-tint);
  color: var(--fact-ink);
  font-size: 0.85rem;
}
button { flex: none }

/* A phone's scene has no room to spare, so the card lies along the bottom of the screen. There it
   can grow without shrinking the faces, or moving a control that's under a finger. */
@media (width < 900px) {
  .followed {
    position: fixed;
    inset: auto 0 0;
    justify-content: space-between;
    padding-block: 0.4rem;
    border-top: 1px solid var(--border);
    border-radius: 12px 12px 0 0;
    background: var(--floor);
    box-shadow: 0 -4px 14px -6px #4a2a1066;
    font-size: 0.85rem;
    line-height: 1.3;
  }
}
