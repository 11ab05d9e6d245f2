.lane { position: relative; cursor: ew-resize; user-select: none; }

.stretch, .mark { position: absolute; top: var(--level, 44%); }

.stretch {
  height: var(--weight, 7px);
  translate: 0 -50%;
  background: color-mix(in srgb, var(--color) var(--paleness, 27%), var(--paper));
}

.stretch i { display: block; height: 100%; background: var(--color); }

.haul { --color: var(--real); --weight: 5px; }
.late-haul { --color: var(--late); --weight: 5px; }
.driving { --color: var(--real); --weight: 2px; }
.street { --color: var(--real); border-right: 1px solid var(--paper); }
.overtime { --color: var(--loss); }

.trial-wait, .trial-trip, .trial-overtime {
  --color: var(--trial);
  --level: 82%;
  --weight: 3px;
  --paleness: 55%;
  opacity: 0.62;
}

.trial-wait { mask: repeating-linear-gradient(to right, black 0 2px, transparent 2px 4px); }
.trial-overtime { --color: var(--loss); }

.mark { translate: -50% -50%; }
.mark.ahead { opacity: 0.75; }

.tray { width: 2px; height: 9px; background: color-mix(in srgb, var(--real) 65%, var(--paper)); }
.late-tray { width: 3px; height: 11px; background: var(--late); }

.collected {
  width: 7px;
  height: 7px;
  border: 1.5px solid var(--real);
  border-radius: 50%;
  background: var(--paper);
}

.missed, .trial-missed {
  width: 7px;
  height: 7px;
  rotate: 45deg;
  background: var(--loss);
  outline: 1px solid var(--paper);
}

.trial-missed { --level: 80%; width: 6px; height: 6px; }

.sample { position: static; translate: none; }
.sample.stretch { width: 24px; }
.sample i { width: 50%; }
