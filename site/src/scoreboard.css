.scoreboard {
  display: grid;
  grid-template-columns: auto 1fr auto;
  align-items: center;
  gap: 0.4rem;
  padding: 0.5rem 0.6rem;
  border: 1.5px dashed #c9982a;
  border-radius: 12px;
  background: var(--gold-tint);
  font-size: 0.92rem;
}

.is-ahead { border-style: solid; background: var(--gold) }
button { font-size: inherit }

/* The tiles below mustn't move under a finger when the message changes. */
span { min-height: 2lh; align-content: center }

@media (width < 360px) {
  span { min-height: 3lh }
}
