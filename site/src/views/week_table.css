.week-table { width: 100%; margin: 0; font-size: 13px; }
.week-table :global(tr) { height: auto; }
.week-table :global(td) { height: 28px; padding: 0 10px; vertical-align: middle; }
.week-table :global(th) { padding-inline: 10px; font-size: 12.5px; }
.week-table :global(td:has(.stake, .no-stake)) { padding: 0 1px; }

.route-name small { margin-right: 3px; color: var(--muted-foreground); }
.verdict { font-weight: 600; color: var(--verdict); }
.standing { display: block; text-align: left; }

.stake, .no-stake {
  display: block;
  width: 100%;
  padding: 0 9px;
  line-height: 25px;
  text-align: right;
}

.no-stake { color: var(--muted-foreground); }
.stake { position: relative; min-height: 0; border-radius: 3px; }
.stake:hover { outline: 2px solid; outline-offset: -2px; }
.stake i { position: absolute; inset: 0; border-radius: inherit; background: currentColor; }
.stake span { position: relative; color: var(--foreground); }
