.inbox { display: grid; gap: 0.4rem }
.inbox > * { margin: 0 }

/* A whole chat mustn't push the button out of sight. */
textarea { min-height: 0; height: 3.8rem; resize: none }
.report { overflow-wrap: anywhere }
