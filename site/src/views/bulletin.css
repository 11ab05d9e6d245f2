.bulletin {
  flex: 1 1 320px;
  padding-left: 16px;
  border-left: 1px solid var(--rule);
  line-height: 1.4;
}

p { margin: 0; }

.news { font-weight: 600; }
.outlook { font-size: 13px; color: var(--muted-foreground); }
time { margin-right: 4px; color: var(--late-text); }

.fresh { animation: arrive 1.6s ease-out; }

@keyframes arrive {
  from { background: color-mix(in srgb, var(--late) 35%, transparent); }
}

@media (width < 360px) {
  .bulletin { font-size: 13px; line-height: 1.2; }
  .outlook { font-size: 12px; }
}
