.by-hand { width: 34rem; border: 2px solid var(--ink) }
h2 { margin: 0 }
textarea { width: 100%; word-break: break-all; resize: none }
