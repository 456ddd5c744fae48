.animal { display: grid; gap: 0.75rem; break-inside: avoid; }
header { display: flex; flex-wrap: wrap; align-items: baseline; gap: 0 0.75rem; }
h3 { color: var(--animal); font-size: 1.35rem; }
.summary { color: var(--muted-foreground); }
.blank { display: grid; gap: 0.75rem; text-align: center; }
