.comparison { outline: none; }
p, dl, dd { margin: 0; }

.score {
  display: grid;
  grid-template-columns: 1fr 82px 76px;
  align-items: baseline;
  padding: 3px 0;
}

header.score { padding: 0; }
.score > :not(:first-child) { text-align: right; white-space: nowrap; }
.score small { color: var(--muted-foreground); }

dl { display: block; }
dt { font-weight: 600; color: var(--foreground); white-space: nowrap; }
dt + dd { font-size: 15px; font-weight: 700; }

.score > .both {
  grid-column: 1 / -1;
  font-size: 11.5px;
  text-align: left;
  color: var(--muted-foreground);
}

.net { margin-top: 3px; padding: 6px 0 0; border-top: 1px solid var(--rule); }
.workings { display: grid; grid-template-columns: minmax(0, 1fr); gap: 6px; }
.unfold { display: none; }
.prices { margin-top: -6px; font-size: 11.5px; color: var(--muted-foreground); }

.hindsight {
  display: grid;
  gap: 6px;
  padding: 8px 10px;
  border-radius: var(--radius);
  background: var(--selected);
}

@media (width < 760px) {
  .unfold { display: inline-flex; gap: 2px; min-height: 24px; margin-left: 10px; font-size: 12px; }
  .folded .score:not(.net), .workings.folded { display: none; }
  .folded .net { margin: -4px 0; padding: 0; border: 0; }
}
