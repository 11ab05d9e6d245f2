.leaving {
  display: grid;
  grid-template-columns: repeat(auto-fit, minmax(min(360px, 100%), 1fr));
  align-items: start;
  gap: 10px 20px;
  padding-bottom: 10px;
  border-bottom: 1px solid var(--rule);
  outline: none;
}

h3 { margin: 0 0 2px; font-size: 13px; }
p { margin: 6px 0 0; font-size: 13px; }
.given { color: var(--primary-text); }
