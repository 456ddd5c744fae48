.pieces { display: flex; flex-wrap: wrap; gap: 0.35rem; margin: 0; padding: 0; list-style: none; }
.pieces li { margin: 0; }

.piece {
  display: inline-flex;
  align-items: center;
  gap: 0.4rem;
  width: auto;
  padding: 0.2rem 0.65rem 0.2rem 0.2rem;
  border: 1px solid transparent;
  border-radius: 1rem;
  background: color-mix(in oklab, var(--animal) 11%, var(--card));
  font-size: 0.85rem;
  line-height: 1.2;
  text-align: start;
}

b {
  flex: none;
  min-width: 1.45rem;
  padding: 0 0.25rem;
  border-radius: 1rem;
  background: var(--animal);
  color: var(--card);
  font-size: 0.75rem;
  line-height: 1.45rem;
  text-align: center;
}

.pointed { border-color: var(--animal); }
