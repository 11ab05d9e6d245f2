.app {
  display: grid;
  grid-template: auto minmax(0, 1fr) / minmax(0, 1fr);
  height: 100dvh;
}

.screen { display: grid; grid-template: minmax(0, 1fr) / minmax(0, 1fr); margin: 0; padding: 0; }

.replay {
  display: grid;
  grid-template:
    "controls controls" auto
    "board    side" minmax(0, 1fr)
    "legend   side" auto
    / minmax(0, 1fr) clamp(316px, 21vw, 400px);
}

.controls {
  display: flex;
  flex-wrap: wrap;
  grid-area: controls;
  align-items: center;
  gap: 8px 20px;
  padding: 8px 16px;
  border-bottom: 1px solid var(--rule);
  background: var(--desk);
}

.side { grid-area: side; overflow-y: auto; border-left: 1px solid var(--rule); font-size: 13px; line-height: 1.35; }
.side :global(section) { display: grid; grid-template-columns: minmax(0, 1fr); align-content: start; gap: 6px; padding: 10px 14px; border-bottom: 1px solid var(--rule); }
.side :global(h2) { margin: 0; font-size: 17px; }
