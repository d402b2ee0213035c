.legend { display: flex; flex-wrap: wrap; gap: 4px; margin: 0; padding: 0; list-style: none }
.legend li {
  margin: 0;
  padding: 0.1rem 0.4rem;
  border-radius: 7px;
  background: var(--fact-tint);
  color: var(--fact-ink);
  font-size: 0.85rem;
}
