form { --gap: 0.75rem; }

.specimen {
  display: grid;
  gap: 0.25rem;
  padding: 0.4rem 0.85rem 0.75rem;
  border: 1px solid var(--border);
  border-radius: var(--radius);
}

.heading { display: grid; grid-template-columns: minmax(0, 7.5rem) 1fr; align-items: center; gap: 0.75rem; }
.known { color: var(--muted-foreground); font-size: 0.85rem; }
