.truck { --row-height: 15px; --level: 50%; font-size: 11px; color: var(--muted-foreground); }
.name { display: flex; align-items: center; gap: 6px; }

.arrival { position: absolute; top: 50%; translate: 5px -50%; white-space: nowrap; }
.late { color: var(--late-text); font-weight: 700; }
