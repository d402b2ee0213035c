.switches { --gap: 0.5rem }

.fact-switch {
  display: flex;
  align-items: center;
  justify-content: space-between;
  width: 100%;
  padding: 0.6rem 1rem;
  border: 1.5px solid var(--border);
  border-radius: 14px;
  background: var(--card);
  cursor: pointer;
  transition: background-color 0.2s, border-color 0.2s;
}

.fact-switch:hover { border-color: var(--fact-ink) }
.fact-switch:has(:checked) { border-color: var(--fact-ink); background: var(--fact-tint) }
.fact-switch input { margin: 0; scale: 1.25 }
.fact-switch input:checked { background-color: var(--fact-ink); border-color: var(--fact-ink) }
.fact-switch span { display: grid }
.fact-switch strong { color: var(--fact-ink); font-size: 1.05rem }
.fact-switch small { color: var(--foreground); font-size: 0.9rem }

.crowd-controls {
  display: grid;
  grid-template-columns: 1fr auto auto;
  gap: 0.5rem;
  align-items: center;
}
