/* It hangs from the top, so that the clock's controls stay put as a history grows. */
.route-dialog {
  width: min(900px, 100vw - 20px);
  max-width: none;
  max-height: calc(100dvh - 40px);
  margin: 20px auto auto;
}

header { display: flex; flex-wrap: nowrap; align-items: start; justify-content: space-between; }
h2 { font-size: 22px; }
h2, p { margin: 0; }

.timing {
  display: grid;
  grid-template-columns: auto minmax(0, 1fr);
  align-items: center;
  gap: 4px 28px;
  padding: 8px 22px 8px 14px;
  border-radius: var(--radius);
  background: var(--desk);
}

.halves {
  display: grid;
  grid-template-columns: repeat(2, minmax(0, 1fr));
  align-items: start;
  gap: 20px;
}

.trays { margin: 0; padding: 0; list-style: none; }
.trays li { margin: 0; }

.tray-button {
  display: grid;
  grid-template-columns: 42px 70px auto auto;
  justify-content: stretch;
  gap: 6px;
  width: 100%;
  padding: 4px 8px;
  border-radius: 4px;
  font-size: 13px;
  text-align: left;
  white-space: nowrap;
}

.tray-button:hover { background: var(--desk); }
.tray-button[aria-pressed="true"] { background: var(--desk); box-shadow: inset 3px 0 var(--real); }
.lost { font-size: 12px; font-weight: 600; text-align: right; color: var(--late-text); }

.van, .collections { padding-top: 10px; border-top: 1px solid var(--rule); font-size: 13px; }
.collections { margin-top: 10px; }
h3 { margin: 0 0 2px; font-size: 13px; }
.tried { color: var(--primary-text); }

@media (width < 800px) {
  .route-dialog { padding: 14px 10px; }
  .timing, .halves { grid-template-columns: minmax(0, 1fr); }
  .timing :global(.transport) { flex-wrap: wrap; }
  .trays { max-height: 168px; overflow-y: auto; }

  .tray-button {
    grid-template-columns: 36px 62px auto auto;
    gap: 3px;
    padding: 7px 6px;
    font-size: 12px;
  }
}

@media (width < 360px) {
  .tray-button { grid-template-columns: 32px 56px auto auto; padding-inline: 4px; font-size: 11px; }
  .lost { font-size: 10px; }
}
