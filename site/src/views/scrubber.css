.scrubber { --thumb: 14px; position: relative; height: 34px; container-type: inline-size; }

.hour {
  position: absolute;
  top: 4px;
  translate: -50%;
  font-size: 11px;
  line-height: 1;
  color: var(--muted-foreground);
}

@container (width < 380px) {
  .hour:nth-child(odd) { display: none; }
}

/* It overhangs by half a thumb at each end, so that the thumb's middle is on the minute. */
input {
  position: absolute;
  z-index: 3;
  inset: 0 auto auto calc(var(--thumb) / -2);
  width: calc(100% + var(--thumb));
  max-width: none;
  height: 34px;
  margin: 0;
  padding: 16px 0 0;
  appearance: none;
  background: none;
  cursor: ew-resize;
}

input::-webkit-slider-runnable-track {
  height: 4px;
  margin: 0;
  border-radius: 2px;
  background: var(--rule);
}

input::-moz-range-track { height: 4px; border-radius: 2px; background: var(--rule); }

input::-webkit-slider-thumb {
  width: var(--thumb);
  height: var(--thumb);
  margin-top: calc(2px - var(--thumb) / 2);
  appearance: none;
  border: 0;
  border-radius: 50%;
  background: var(--foreground);
}

input::-moz-range-thumb {
  width: var(--thumb);
  height: var(--thumb);
  border: 0;
  border-radius: 50%;
  background: var(--foreground);
}
