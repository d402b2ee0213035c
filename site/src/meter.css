.meter {
  display: flex;
  align-items: center;
  gap: 0.9rem;
  padding: 1.15rem 1rem 0.4rem;
  font-weight: 600;
}
.meter strong { width: 3.4em; font: 700 1.6rem var(--font-heading); text-align: end }
.track {
  position: relative;
  flex: 1;
  height: 24px;
  border-radius: 7px;
  background: var(--paper);
  outline: 1px solid var(--border);
}

.scarf {
  height: 100%;
  border-radius: inherit;
  background:
    repeating-linear-gradient(50deg, #fff4 0 1.5px, #0000 1.5px 5px) top / 100% 50% no-repeat,
    repeating-linear-gradient(130deg, #fff4 0 1.5px, #0000 1.5px 5px) bottom / 100% 50% no-repeat,
    repeating-linear-gradient(90deg, #c93a50 0 34px, #e09f1a 34px 50px);
}

.mark { position: absolute; top: -4px; bottom: -4px; border-left: 2px solid var(--foreground) }
.mark small {
  position: absolute;
  bottom: 100%;
  translate: -50%;
  color: var(--foreground);
  font-size: 0.8rem;
  line-height: 1.2;
  white-space: nowrap;
}

.fact-card {
  padding: 0.45rem 0.65rem 0.6rem;
  border: 1px solid var(--border);
  border-radius: 14px;
  background: var(--card);
}
.fact-card h3 {
  display: flex;
  justify-content: space-between;
  align-items: baseline;
  margin: 0 0 0.35rem;
  color: var(--fact-ink);
  font-size: 1rem;
}
.fact-card h3 small { color: var(--muted-foreground); font-weight: 400 }

@media (prefers-reduced-motion: no-preference) {
  .scarf { transition: width 0.6s }
}

@media (width < 900px) {
  .meter { gap: 0.5rem; padding-inline: 0.5rem }
  .meter strong { font-size: 1.2rem }
}
