figure { margin: 0; }

svg {
  display: block;
  width: 100%;
  height: 7.5rem;
  overflow: visible;
  border-bottom: 1px solid var(--outline);
}

figcaption {
  margin-top: 0.25rem;
  color: var(--muted-foreground);
  font-size: 0.75rem;
  text-align: center;
}

.figure {
  fill: var(--animal);
  stroke: var(--card);
  stroke-width: 1.5;
  vector-effect: non-scaling-stroke;
}

.person { fill: var(--outline); }
