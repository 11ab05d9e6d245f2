fieldset { display: grid; flex: 0 1 420px; gap: 2px; min-width: 0; margin: 0; padding: 0; border: 0; }
legend { margin-bottom: 4px; padding: 0; font-size: 13px; font-weight: 700; }

label { display: grid; grid-template-columns: 11.5em minmax(0, 1fr) 3em; align-items: center; font-size: 13px; font-weight: 400; }
b { text-align: right; }
