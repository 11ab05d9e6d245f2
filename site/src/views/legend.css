.legend {
  display: flex;
  flex-wrap: wrap;
  grid-area: legend;
  align-items: center;
  gap: 2px 14px;
  padding: 4px 14px;
  border-top: 1px solid var(--rule);
  font-size: 11.5px;
  color: var(--muted-foreground);
  background: var(--desk);
}

span { display: flex; align-items: center; gap: 6px; }
button { min-height: 0; margin-left: auto; font-size: inherit; }
