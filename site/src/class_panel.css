.to-beat {
  padding: 0.5rem 0.6rem;
  border: 1.5px dashed #c9982a;
  border-radius: 12px;
  background: var(--gold-tint);
  font-size: 0.92rem;
}

.roster > :global(div:has(table)) {
  margin: 0;
  padding: 0;
  border: 1px solid var(--border);
  border-radius: 14px;
}
.roster :global(:is(th, td)) { padding: 0.3rem 0.5rem }
.roster :global(:is(th, td):first-child) { width: 3.5rem }
.roster :global(tr:has([aria-current])) { --row-background: var(--secondary) }
.name { text-align: start; white-space: pre-wrap }
.name[aria-current], .author { font-weight: 600 }
.remark { display: block; color: var(--muted-foreground) }
