.app {
  display: grid;
  grid-template: auto minmax(0, 1fr) / minmax(0, 1fr);
  height: 100dvh;
}

.screen { display: grid; grid-template: minmax(0, 1fr) / minmax(0, 1fr); margin: 0; padding: 0; }

.replay {
  display: grid;
  grid-template:
    "controls controls" auto
    "board    side" minmax(0, 1fr)
    "legend   side" auto
    / minmax(0, 1fr) clamp(316px, 21vw, 400px);
}

.controls {
  display: flex;
  flex-wrap: wrap;
  grid-area: controls;
  align-items: center;
  gap: 8px 20px;
  padding: 8px 16px;
  border-bottom: 1px solid var(--rule);
  background: var(--desk);
}

.side {
  grid-area: side;
  overflow-y: auto;
  border-left: 1px solid var(--rule);
  font-size: 13px;
  line-height: 1.35;
}

.side :global(section) {
  display: grid;
  grid-template-columns: minmax(0, 1fr);
  align-content: start;
  gap: 6px;
  padding: 10px 14px;
  border-bottom: 1px solid var(--rule);
}

.side :global(h2) { margin: 0; font-size: 17px; }

/* With no room for a side panel, the page is one column that scrolls under the clock. */
@media (width < 1100px) or (height < 560px) {
  .app { height: auto; }
  .replay { display: flex; flex-direction: column; }
  .controls, .side { display: contents; }

  .controls > :global(*) { flex: none; padding: 0 14px 8px; border: 0; background: var(--desk); }

  .controls > :global(.transport) {
    position: sticky;
    top: 0;
    z-index: 4;
    height: 54px;
    padding-bottom: 0;
  }

  .controls > :global(*), .side > :global(.comparison) { order: -1; }
  .side :global(section) { padding-inline: max(14px, (100% - 440px) / 2); }
}
