.inbox { display: grid; gap: 0.4rem }
.inbox > * { margin: 0 }

/* A whole chat mustn't push the button out of sight. */
textarea { min-height: 0; height: 3.8rem; resize: none }
.report { overflow-wrap: anywhere }

.to-beat {
  padding: 0.5rem 0.6rem;
  border: 1.5px dashed #c9982a;
  border-radius: 12px;
  background: var(--gold-tint);
  font-size: 0.92rem;
}

.name { overflow-wrap: anywhere; white-space: pre-wrap }
.remark { display: block }
