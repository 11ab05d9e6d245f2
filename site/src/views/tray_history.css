.history {
  padding: 14px 16px 6px;
  border: 1px solid var(--rule);
  border-radius: var(--radius);
  background:
    repeating-linear-gradient(to right, currentColor 0 2px, transparent 2px 4px, currentColor 4px 5px, transparent 5px 8px,
      currentColor 8px 11px, transparent 11px 13px) right 16px top 16px / 76px 18px no-repeat,
    light-dark(#fbf3dc, var(--desk));
}

h3 { margin: 0; font: 700 19px var(--font-mono, monospace); }
p { margin: 0; font-size: 13px; }
ol { margin: 12px 0 0; padding: 0; list-style: none; }

li { display: grid; grid-template-columns: 50px 1fr; margin: 0; }

li > div {
  position: relative;
  padding: 0 0 10px 14px;
  border-left: 2px solid var(--step, var(--real));
}

li:last-child > div { border-color: transparent; }

li > div::before {
  content: "";
  position: absolute;
  inset: 0 auto auto -6px;
  width: 10px;
  height: 10px;
  border-radius: 50%;
  background: var(--step, var(--real));
}

/* This lifts each step's first line to the level of its dot. */
time, li > div > * { position: relative; top: -5px; }

.stall { --step: var(--late); }
.cause { margin-top: 3px; color: var(--late-text); }
.expected { margin-bottom: 8px; font-style: italic; }
.tried { color: var(--primary-text); }

.stamp {
  display: inline-block;
  margin-left: 6px;
  padding: 0 6px;
  rotate: -3deg;
  border: 2px solid;
  border-radius: 3px;
  font-size: 11px;
  letter-spacing: 0.06em;
  color: var(--loss);
}
