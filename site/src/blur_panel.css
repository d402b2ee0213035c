.player { display: flex; gap: 0.4rem }
.player .primary { flex: 1 }
.narration { min-height: 2lh }
