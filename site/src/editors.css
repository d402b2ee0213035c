.tiles { display: grid; row-gap: 4px; margin-inline: -3px }
.categories { grid-template-columns: repeat(6, minmax(0, 1fr)) }
.ages { grid-template-columns: repeat(10, minmax(0, 1fr)) }

/* The tiles of a group run together into one patch. */
.tile {
  position: relative;
  border: solid color-mix(in srgb, var(--fact-ink) 45%, var(--fact-tint));
  border-width: 1px 0;
  background: var(--fact-tint);
}

.starts {
  margin-left: 3px;
  border-left-width: 1px;
  border-top-left-radius: 9px;
  border-bottom-left-radius: 9px;
}
.ends {
  margin-right: 3px;
  border-right-width: 1px;
  border-top-right-radius: 9px;
  border-bottom-right-radius: 9px;
}

.value {
  display: flex;
  flex-direction: column;
  align-items: center;
  gap: 1px;
  width: 100%;
  padding: 2px 0 3px;
  border-radius: 8px;
  color: var(--fact-ink);
  font-size: 11.5px;
  font-weight: 600;
  line-height: 1.25;
  white-space: nowrap;
  opacity: 1;
}

.value:not([aria-disabled="true"]):hover {
  background: color-mix(in srgb, var(--fact-ink) 15%, transparent);
}
.value:enabled[aria-pressed="true"] { background: var(--fact-ink); color: var(--card) }
.is-choosing .tile { border-style: dashed; border-color: var(--fact-ink) }
.emoji { font-size: 19px }

.scissors {
  position: absolute;
  top: -11px;
  right: 0;
  display: grid;
  place-items: center;
  width: 20px;
  height: 20px;
  min-height: 0;
  border: 1px solid var(--fact-tint);
  border-radius: 50%;
  background: var(--card);
  color: var(--fact-ink);
  font-size: 11px;
}

.census { display: flex; justify-content: center; width: 76%; height: 3px }
.census span { background: currentColor; opacity: 0.5 }
.census .exposed { background: #e23d55; opacity: 1 }

.age-help {
  display: flex;
  align-items: center;
  justify-content: space-between;
  gap: 0.75rem;
  margin-top: 0.4rem;
  line-height: 1.2;
}
.age-help button { flex: none }

@media (pointer: coarse) {
  .ages .value { padding-block: 8px }
}

@media (width < 440px) {
  .categories .value { font-size: 10px }
}
