.tiles { display: grid; gap: 0.5rem; }
.bones { grid-template-columns: repeat(3, minmax(0, 1fr)); }
.portions { grid-template-columns: repeat(2, minmax(0, 1fr)); }

.answer {
  display: grid;
  align-content: start;
  gap: 0;
  padding: 0.65rem 0.85rem;
  border: 1px solid var(--border);
  border-radius: var(--radius);
  line-height: 1.25;
  text-align: start;
  transition: border-color 0.12s, background-color 0.12s;
}

.answer:hover {
  border-color: var(--primary);
  background: color-mix(in oklab, var(--primary) 6%, var(--card));
}

.answer small { color: var(--muted-foreground); }

.bones .answer, .portions .answer {
  padding: 0.25rem 0.25rem 0.5rem;
  justify-items: center;
  text-align: center;
}

.bones .answer { font-size: 0.875rem; }
.bones small { font-size: 0.72rem; }
.bones :global(svg) { height: 3rem; }
.portions :global(svg) { height: 5.5rem; }
