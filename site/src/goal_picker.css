.segmented { background: var(--card); outline: 1px solid var(--border) }
button { width: 2rem; padding-inline: 0; color: var(--foreground) }
button[aria-pressed="true"] { background: var(--foreground); color: var(--background) }
