.route:hover { background: color-mix(in srgb, var(--real) 7%, transparent); }

.name small { margin-right: 6px; font-size: 10.5px; color: var(--muted-foreground); }
.upstream { color: var(--muted-foreground); }
.short { color: var(--late-text); font-weight: 700; }
.over { color: var(--loss); }
.held-back { color: var(--primary-text); }
.worth { font-weight: 700; }
