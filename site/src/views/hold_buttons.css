.action { display: flex; grid-area: action; gap: 2px; padding-left: 10px; }

button {
  display: flex;
  flex: none;
  align-items: center;
  justify-content: center;
  gap: 2px;
  height: calc(var(--row-height) - 2px);
  min-height: 0;
  padding: 0;
  border: 1px solid color-mix(in srgb, var(--trial) 45%, transparent);
  border-radius: 4px;
  font-size: 0.88em;
  font-weight: 600;
  line-height: 1;
  color: var(--primary-text);
}

button:hover { background: var(--selected); }
button :global(svg) { width: 0.9em; height: 0.9em; }

.hold { width: 4.1em; }
.send { width: 2.2em; }
.quiet { border-color: transparent; font-weight: 400; color: var(--muted-foreground); }
.hold[aria-pressed="true"] {
  border-color: transparent;
  font-weight: 600;
  color: var(--foreground);
  background: color-mix(in srgb, var(--trial) 36%, var(--paper));
}

/* The clock has been wound back to before this hold. */
.hold.ahead {
  border: 1px dashed var(--trial);
  color: var(--primary-text);
  background: var(--selected);
}
