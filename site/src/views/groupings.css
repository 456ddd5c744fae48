.animal { display: grid; gap: 0.75rem; break-inside: avoid; }
header { display: flex; flex-wrap: wrap; align-items: baseline; gap: 0 0.75rem; }
h3 { color: var(--animal); font-size: 1.35rem; }
.summary { color: var(--muted-foreground); }
.blank { display: grid; gap: 0.75rem; text-align: center; }

.set {
  display: grid;
  justify-self: start;
  gap: 0.35rem;
  padding: 0.45rem 0.6rem 0.6rem;
  border: 1px solid var(--animal);
  border-radius: var(--radius);
}

.set small { display: flex; align-items: center; gap: 0.35rem; color: var(--animal); }
