.sizes { display: grid; gap: 0.25rem }

/* The sizes share a line of their own, so that all ten fit on the narrowest phone. */
.segmented { display: flex; width: 100%; background: var(--card); outline: 1px solid var(--border) }
button { flex: 1; min-width: 0; padding-inline: 0; color: var(--foreground) }
button[aria-pressed="true"] { background: var(--foreground); color: var(--background) }

@media (width < 440px) {
  strong { font-size: 0.85rem }
}
