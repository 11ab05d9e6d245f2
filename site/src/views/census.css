.shares { display: flex; height: 10px; overflow: hidden; border-radius: 3px; }

.census :global(div:has(> table)) { border: 0; border-radius: 0; background: none; }
.census :global(table) { width: 100%; table-layout: fixed; font-size: 12.5px; }
.census :global(tr) { height: auto; background: none; }

.census :global(:is(th, td)) {
  height: auto;
  padding: 1px 0;
  border: 0;
  box-shadow: none;
  background: none;
  line-height: 1.3;
}

.census :global(:is(th, td):not(:first-child)) { width: 64px; }

.total {
  display: grid;
  grid-template-columns: 1fr 64px 64px;
  margin: 0;
  padding-top: 4px;
  border-top: 1px solid var(--rule);
  font-size: 12.5px;
}

.total b { text-align: right; }
