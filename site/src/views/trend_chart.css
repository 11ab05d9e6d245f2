figure { margin: 0; }
svg { display: block; width: 100%; overflow: visible; }

text { font-size: 10px; fill: var(--muted-foreground); }
circle { fill: currentColor; }
polyline { fill: none; stroke: currentColor; stroke-width: 2; stroke-linejoin: round; }
.projected polyline { stroke-width: 1.2; stroke-dasharray: 3 3; opacity: 0.65; }
.zero { stroke: var(--rule); }

figcaption {
  display: flex;
  justify-content: space-between;
  margin: 2px 0 0;
  font-size: 11px;
  white-space: nowrap;
}

figcaption span::before { content: "● "; }
