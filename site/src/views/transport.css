.transport { display: flex; flex: none; align-items: center; gap: 4px; }

.clock {
  min-width: 5.2ch;
  font-size: 34px;
  font-weight: 700;
  letter-spacing: -0.02em;
  line-height: 1;
}

.play {
  width: 42px;
  height: 42px;
  border: 0;
  border-radius: 50%;
  color: var(--paper);
  background: var(--real);
}

.play:hover { background: color-mix(in srgb, var(--real) 80%, var(--foreground)); }
.play :global(svg) { fill: currentColor; }

select { width: auto; }

@media (width < 360px) {
  .clock { font-size: 26px; }
}
