p { margin: 6px 0 0; font-size: 13px; }
.given { color: var(--primary-text); }
