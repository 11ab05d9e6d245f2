.board {
  --gutter: 24px;
  --before-lane: calc(var(--gutter) + 120px + 44px + 44px + 56px + 84px);
  --after-lane: calc(44px + 44px + 44px + 60px);

  /* Rows grow until all 36 just fill the window. */
  --row-height: clamp(18px, (100dvh - 290px) / 36, 30px);

  grid-area: board;
  overflow-y: auto;
  scroll-padding-top: 110px;
  font-size: 12.5px;
  line-height: 1.1;
}

/* The headings, the trucks and the routes all share these columns. */
.board :global(.board-row) {
  display: grid;
  grid-template:
    "name ready held-ready upstream action lane back cutoff held-back worth" var(--row-height)
    / 120px 44px 44px 56px 84px minmax(0, 1fr) 44px 44px 44px 60px;
  align-items: center;
  margin: 0;
  padding-left: var(--gutter);
}

.board :global(.name) { grid-area: name; padding-left: 6px; white-space: nowrap; }
.board :global(.ready) { grid-area: ready; }
.board :global(.held-ready) { grid-area: held-ready; }
.board :global(.upstream) { grid-area: upstream; }
.board :global(.back) { grid-area: back; }
.board :global(.cutoff) { grid-area: cutoff; }
.board :global(.held-back) { grid-area: held-back; }
.board :global(.worth) { grid-area: worth; padding-right: 10px; }
.board :global(.figure) { text-align: right; }
.board :global(.lane) { grid-area: lane; position: relative; align-self: stretch; }

.pinned {
  position: sticky;
  top: 0;
  z-index: 3;
  background: var(--paper);
  border-bottom: 1px solid var(--rule);
}

.headings { --row-height: 34px; font-size: 11px; color: var(--muted-foreground); }

/* One heading covers the real figure and the trial's. */
.both-ready { display: grid; grid-area: ready / ready / ready / held-ready; grid-template-columns: subgrid; }
.both-ready .title { grid-column: 1 / -1; white-space: nowrap; }
.both-ready .trial { grid-column: 2 / -1; color: var(--primary-text); }

.districts, .district { position: relative; }
.district { padding: 2px 0; border-bottom: 1px solid var(--rule); }
ul { margin: 0; padding: 0; list-style: none; }

.district h2 {
  position: absolute;
  inset: 0 auto 0 0;
  margin: 0;
  writing-mode: vertical-rl;
  rotate: 180deg;
  font: 600 10px / var(--gutter) var(--font-sans);
  letter-spacing: 0.09em;
  text-align: center;
  text-transform: uppercase;
  color: var(--muted-foreground);
  background: var(--desk);
}

/* The background has a line for each of the day's 14 hours. */
.rules {
  position: absolute;
  inset: 0 var(--after-lane) 0 var(--before-lane);
  background: linear-gradient(to right, color-mix(in srgb, var(--rule) 55%, transparent) 1px, transparent 1px)
    0 0 / calc(100% / 14) 100%;
  pointer-events: none;
}

.pinned .rules { top: 24px; }
.rules div { position: absolute; top: 0; bottom: 0; }
.after-hours { right: 0; background: color-mix(in srgb, var(--loss) 5%, transparent); }
.after-dark { right: 0; background: color-mix(in srgb, var(--real) 11%, transparent); }
.deadline { border-left: 1px dashed color-mix(in srgb, var(--loss) 50%, transparent); }
.playhead { z-index: 2; width: 1.5px; translate: -50%; background: var(--foreground); }

/* The lines are only named once, at the top. */
.rules span {
  position: absolute;
  left: 2px;
  top: 12px;
  font-size: 11px;
  white-space: nowrap;
  color: var(--muted-foreground);
}

/* The lines pass behind their names, and behind the trucks' captions. */
.rules span, .pinned :global(.arrival) {
  z-index: 3;
  padding: 0 2px;
  border-radius: 2px;
  background: var(--paper);
}

/* These keep clear of the coast truck's line, which has the longest caption. */
.rules .deadline span { top: 57px; }
.rules .after-dark span { top: 42px; }
.districts .rules span { display: none; }

@media (width >= 1600px) and (height >= 950px) {
  .board { font-size: 13.5px; }
}

@media (width < 1100px) or (height < 560px) {
  .board { --row-height: 26px; overflow: clip visible; }
  .pinned { top: 54px; }

  /* Here it's the page that scrolls, so the board's padding can't keep the focus in sight. */
  .districts :global(button) { scroll-margin-top: 205px; }
}

/* On a phone, a row has two lines, and the lane starts the second. */
@media (width < 760px) {
  .board { --gutter: 0px; --before-lane: 12px; --after-lane: calc(34px + 36px + 36px + 44px); font-size: 11.5px; }

  .board :global(.board-row) {
    grid-template:
      "name ready held-ready held-ready upstream upstream action    action" var(--row-height)
      "lane lane  lane       back       back     cutoff   held-back worth" minmax(18px, auto)
      / minmax(0, 1fr) 38px 14px 24px 10px 36px 36px 44px;
  }

  .board :global(.lane) { margin-left: 12px; }
  .board :global(.name) { overflow: hidden; text-overflow: ellipsis; }
  .board :global(.worth) { padding-right: 4px; }
  .board :global(.truck) { grid-template: "lane name" var(--row-height) / minmax(0, 1fr) var(--after-lane); }
  .board :global(.truck .name) { justify-self: end; padding-right: 4px; }
  .board :global(.truck svg) { display: none; }

  .headings { --row-height: 26px; font-size: 9px; }
  .pinned .rules { top: 50px; }
  .rules span { display: none; }

  /* A row's first line and a district's heading cover this, as they do the other lines. */
  .districts .playhead { z-index: auto; }

  .district h2 {
    position: relative;
    padding-left: 6px;
    writing-mode: initial;
    rotate: none;
    line-height: 22px;
    text-align: left;
  }
}
