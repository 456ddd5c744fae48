.calipers { display: grid; gap: 0.3rem; }
.implied { min-height: 1.2rem; color: var(--muted-foreground); }
