.choices { width: 100%; margin: 0; padding: 0; border: 0; border-radius: 0; background: none; }
.choices :global(table) { width: 100%; font-size: 13px; }
.choices :global(tr) { height: auto; background: none; }
.choices :global(tr:has(.best)) { background: color-mix(in srgb, var(--gain) 11%, transparent); }

.choices :global(:is(th, td)) {
  height: 24px;
  padding: 1px 4px;
  border: 0;
  box-shadow: none;
  background: none;
  font-size: inherit;
  line-height: 22px;
  vertical-align: middle;
}

.choices :global(th:first-child) { text-align: left; }

.when { display: flex; align-items: center; gap: 0.4em; }
.best { font-size: 0.85em; color: var(--gain); }

.soonest, .pick {
  min-height: 0;
  padding: 0 0.35em;
  border: 1px solid transparent;
  border-radius: 4px;
  font: inherit;
  line-height: 20px;
}

.pick {
  border-color: color-mix(in srgb, var(--trial) 45%, transparent);
  font-weight: 600;
  color: var(--primary-text);
}

.pick:hover { background: var(--selected); }

@media (width < 420px) {
  .choices :global(table) { font-size: 11px; }
  .choices :global(:is(th, td)) { padding-inline: 2px; }
  .soonest, .pick { line-height: 24px; }
}
