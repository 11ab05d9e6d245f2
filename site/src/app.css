.app {
  display: grid;
  grid-template: auto minmax(0, 1fr) / minmax(0, 1fr);
  height: 100dvh;
}

.replay {
  display: grid;
  grid-template: auto minmax(0, 1fr) / minmax(0, 1fr);
}

.controls {
  display: flex;
  flex-wrap: wrap;
  grid-column: 1 / -1;
  align-items: center;
  gap: 8px 20px;
  padding: 8px 16px;
  border-bottom: 1px solid var(--rule);
  background: var(--desk);
}
