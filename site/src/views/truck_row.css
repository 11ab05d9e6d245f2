.truck { --row-height: 15px; --level: 50%; font-size: 11px; color: var(--muted-foreground); }
.name { display: flex; align-items: center; gap: 6px; }

.arrival { position: absolute; top: 50%; translate: 3px -50%; white-space: nowrap; }
.late { color: var(--late-text); font-weight: 700; }

/* Where the lane is shortest, a caption would run into the names of the evening's lines. */
@media (760px <= width < 820px) or (1100px <= width < 1140px) {
  .arrival { font-size: 9.5px; }
}
