.review {
  display: grid;
  grid-template: auto auto minmax(320px, 1fr) / minmax(0, 1fr);
  gap: 14px;
  padding: 16px max(14px, (100% - 1280px) / 2);
  overflow-y: auto;
}

.review :global(.is-always_hold) { --verdict: var(--gain); }
.review :global(.is-depends) { --verdict: var(--late-text); }
.review :global(.is-always_go) { --verdict: var(--loss); }

header {
  display: flex;
  flex-wrap: wrap;
  align-items: center;
  justify-content: space-between;
  gap: 12px 40px;
}

hgroup { flex: 1 1 360px; max-width: 600px; }
h2, h3, p { margin: 0; }
h2 { margin-bottom: 4px; font: 700 27px / 1.2 var(--font-heading); }

.groups { display: grid; grid-template-columns: repeat(auto-fit, minmax(240px, 1fr)); gap: 12px; }

.group {
  padding: 10px 14px;
  border-top: 3px solid var(--verdict);
  border-radius: 0 0 var(--radius) var(--radius);
  font-size: 13px;
  line-height: 1.4;
  background: var(--desk);
}

.group h3 { font-size: 16px; color: var(--verdict); }
.meaning { margin-bottom: 4px; }

@media (width < 1100px) or (height < 560px) {
  .review :global(.week-table) { max-height: 85dvh; }
}
