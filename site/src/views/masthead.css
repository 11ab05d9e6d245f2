/* The stripe along the bottom is the edge of an airmail envelope. */
.masthead {
  display: flex;
  flex-wrap: wrap;
  align-items: center;
  justify-content: space-between;
  gap: 4px 16px;
  padding: 5px 14px 9px;
  color: white;
  background:
    repeating-linear-gradient(-55deg, #d23c3c 0 14px, #fffdf8 14px 22px, #3f6cc0 22px 36px, #fffdf8 36px 44px)
      bottom / 100% 4px no-repeat,
    var(--night);
}

h1 {
  display: flex;
  align-items: center;
  gap: 6px;
  margin: 0;
  font-size: 21px;
  white-space: nowrap;
}

h1 img { width: 34px; }

.mornings { display: flex; gap: 2px; overflow-x: auto; }

.mornings button {
  display: grid;
  flex: none;
  padding: 4px 12px;
  border-radius: var(--radius);
  font-weight: 600;
  line-height: 1.15;
  outline-offset: -2px;
}

.mornings small { color: inherit; font-size: 11px; font-weight: 400; opacity: 0.75; }
.mornings button:hover { background: #ffffff1f; }
.mornings button[aria-pressed="true"] { color: var(--night); background: #fffdf8; }

.screens { margin: 0; border: 0; box-shadow: none; }

@media (width < 920px) {
  .mornings { order: 1; width: 100%; }
}

@media (width < 600px) {
  .mornings { display: grid; grid-template-columns: repeat(3, 1fr); }
  .mornings button { justify-content: start; gap: 1px; padding: 5px 7px; font-size: 13px; white-space: nowrap; }
}
