.chart { display: grid; margin: 0; padding: 0; list-style: none; }

.chart li {
  display: grid;
  grid-template-columns: 15rem minmax(0, 1fr) 5.5rem;
  align-items: center;
  gap: 0 0.75rem;
  min-height: 2.15rem;
  margin: 0;
}

.range { color: var(--muted-foreground); font-variant-numeric: tabular-nums; text-align: end; }

.track {
  position: relative;
  align-self: stretch;
  min-height: 1.4rem;
  border-right: 1px solid var(--border);
  background: linear-gradient(to right, var(--border) 1px, transparent 1px) 0 0 / 20% 100%;
}

.bar {
  position: absolute;
  top: calc(50% - 0.35rem);
  height: 0.7rem;
  border-radius: 2px;
  background: var(--animal);
  transition: left 0.25s, width 0.25s;
}

.left-out .bar { border: 1px dashed var(--animal); background: none; }
.range em { display: block; line-height: 1; }

.axis {
  grid-column: 2;
  display: flex;
  justify-content: space-between;
  color: var(--muted-foreground);
}

.axis small { display: flex; justify-content: center; width: 0; white-space: nowrap; }

@media (max-width: 40rem) {
  .chart li { grid-template-columns: minmax(0, 1fr) auto; }
  .track, .axis { grid-column: 1 / -1; grid-row: 2; margin-inline: 0.5rem; }
}
