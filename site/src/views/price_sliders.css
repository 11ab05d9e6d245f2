fieldset {
  display: grid;
  flex: 0 1 420px;
  gap: 2px;
  min-width: 0;
  margin: 0;
  padding: 0;
  border: 0;
}

legend { margin-bottom: 4px; padding: 0; font-size: 13px; font-weight: 700; }

label { display: flex; align-items: center; gap: 8px; font-size: 13px; font-weight: 400; }
span { flex: 0 0 11.5em; }
input { flex: 1; min-width: 0; }
b { flex: 0 0 2.6em; text-align: right; }
