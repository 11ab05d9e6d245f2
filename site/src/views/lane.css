.lane { position: relative; cursor: ew-resize; user-select: none; }

.stretch, .mark { position: absolute; top: var(--level, 40%); }

.stretch {
  height: var(--weight, 7px);
  translate: 0 -50%;
  background: color-mix(in srgb, var(--color) 27%, var(--paper));
}

.stretch i { display: block; height: 100%; background: var(--color); }

.driving { --color: var(--real); --weight: 2px; }
.street { --color: var(--real); border-right: 1px solid var(--paper); }
.overtime { --color: var(--loss); }

.mark { translate: -50% -50%; }
.mark.ahead { opacity: 0.6; }

.tray { width: 2px; height: 9px; background: color-mix(in srgb, var(--real) 65%, var(--paper)); }
.late-tray { width: 3px; height: 11px; background: var(--late); }
.late-tray.ahead { opacity: 0.85; }

.collected { width: 7px; height: 7px; border: 1.5px solid var(--real); border-radius: 50%; background: var(--paper); }
.missed { width: 7px; height: 7px; rotate: 45deg; background: var(--loss); outline: 1px solid var(--paper); }
