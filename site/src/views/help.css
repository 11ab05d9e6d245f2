.help { width: min(820px, 100vw - 20px); max-width: none; }
h2 { outline: none; }
