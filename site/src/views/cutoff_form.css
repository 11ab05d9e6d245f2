.cutoff-form { display: flex; flex-flow: row wrap; align-items: center; gap: 6px 8px; }
label { display: flex; align-items: center; gap: 8px; white-space: nowrap; }
input { width: 5.5em; }

.refusal { flex-basis: 100%; margin: 0; font-size: 13px; }
.refusal:empty { margin-top: -6px; }
