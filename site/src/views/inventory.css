small { display: block; color: var(--muted-foreground); }
.letter { color: var(--animal); }
