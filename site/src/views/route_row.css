.route:is(:hover, :focus-within) { background-color: color-mix(in srgb, var(--real) 7%, transparent); }

.name {
  display: block;
  height: var(--row-height);
  min-height: 0;
  font: inherit;
  text-align: left;
  outline-offset: -2px;
}

.name span {
  text-decoration: underline dotted color-mix(in srgb, currentColor 40%, transparent);
  text-underline-offset: 2px;
}

.name:hover span { text-decoration: underline; }
.name small { margin-right: 6px; font-size: 10.5px; color: var(--muted-foreground); }
.upstream { color: var(--muted-foreground); }
.short { color: var(--late-text); font-weight: 700; }
.over { color: var(--loss); }
.held-ready, .cutoff, .held-back { color: var(--primary-text); }
.cutoff, .worth { font-weight: 700; }

/* Advice lies where a hold's figures would, in words and with none of their colors. */
.advice {
  grid-area: cutoff / cutoff / cutoff / worth;
  padding-left: 12px;
  font-size: 0.9em;
  font-style: italic;
  white-space: nowrap;
  color: var(--muted-foreground);
}

/* On a phone, the first line covers the lanes' rules, which would run through its figures. */
@media (width < 760px) {
  .advice { padding-left: 7px; }
  .route:is(:hover, :focus-within) { --cover: color-mix(in srgb, var(--real) 7%, var(--paper)); }

  .route {
    background-image: linear-gradient(var(--cover, var(--paper)) var(--row-height), transparent 0);
    box-shadow: inset 0 1px var(--rule);
  }
}
