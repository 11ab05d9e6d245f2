@import "stet/look";

@palette { color: #6644d4; gray: warm }

/* Each of these colors means the same thing wherever it appears. */
:root {
  --real: light-dark(#27477f, #8fb2ee);
  --trial: light-dark(#7a56e8, #b79cff);
  --late: light-dark(#e8890c, #f5a93b);
  --late-text: light-dark(#a85400, #f5b85e);
  --loss: light-dark(#c92f3a, #ff7b82);
  --gain: light-dark(#157a4d, #5fd39a);

  --night: #16294d;
  --paper: light-dark(#fffdf8, #141923);
  --desk: light-dark(#f5f0e5, #1b2230);
  --rule: light-dark(#e3dccb, #2e374a);

  --font-size: 14px;
  --font-heading: "Iowan Old Style", Charter, Georgia, serif;
  --radius: 6px;
}

body {
  background: var(--paper);
  font-variant-numeric: tabular-nums;
}

.gain { color: var(--gain); }
.loss { color: var(--loss); }

button.outlined { border: 1px solid var(--input); background: var(--paper); }

/* The board is too dense for a tip to take the clicks that land on it. */
.tip { pointer-events: none; }

/* The places that mail can be in. */
.swatch { display: inline-block; width: 9px; height: 9px; margin-right: 7px; border-radius: 2px; }

.at-plant_sorter { background: #8c5a1e; }
.at-plant_dock { background: #bf7a22; }
.at-truck { background: var(--late); }
.at-office_sort { background: #f3c778; }
.at-ready { background: color-mix(in srgb, var(--real) 50%, var(--paper)); }
.at-van { background: var(--real); }
.at-delivered { background: #3fa575; }
.at-left_behind { background: var(--loss); }
.at-brought_back { background: #8a8194; }
