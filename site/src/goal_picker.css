.segmented { background: var(--card); outline: 1px solid var(--border) }
button { width: 2rem; padding-inline: 0; color: var(--foreground) }
button[aria-pressed="true"] { background: var(--foreground); color: var(--background) }

@media (width < 440px) {
  button { width: 1.6rem; min-width: 0 }
  strong { font-size: 0.85rem }
}
