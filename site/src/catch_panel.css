.leak {
  display: flex;
  align-items: start;
  gap: 0.75rem;
  padding: 0.75rem 1rem;
  border: 1.5px solid var(--border);
  border-radius: 14px;
  background: var(--card);
  cursor: pointer;
}

.leak:is(:hover, :has(:checked)) { border-color: var(--alarm) }
.leak:has(:checked) strong { color: var(--alarm) }
.leak strong { display: block; font-size: 1.05rem }
ul { padding-left: 1.2rem }

/* It may have a long name in it. */
.introduction { overflow-wrap: anywhere }
