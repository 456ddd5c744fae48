.clips { position: absolute; width: 0; height: 0; }
.skeleton-drawing, .bone-picture { display: block; width: 100%; height: auto; }
path { stroke-linejoin: round; stroke-linecap: round; }

.flesh { fill: color-mix(in oklab, var(--animal) 11%, var(--card)); }
.backdrop { fill: var(--backdrop); }
.ribs, .digits { fill: none; stroke: var(--backdrop); stroke-width: 3; }
.digits { stroke-width: 4.5; }
text { fill: var(--muted-foreground); font: italic 14px var(--font-heading); text-anchor: middle; }

.missing, .found { stroke-width: 1; vector-effect: non-scaling-stroke; }
.missing { fill: var(--card); stroke: var(--outline); }
.found { fill: var(--animal); stroke: color-mix(in oklab, var(--animal) 55%, var(--foreground)); }

.guess {
  fill: color-mix(in oklab, var(--animal) 45%, var(--card));
  stroke-dasharray: 3 3;
  stroke-width: 1.5;
}

.marks { fill: none; stroke: var(--foreground); stroke-width: 1.2; }
.skeleton-drawing .found { cursor: pointer; transition: fill 0.12s; }
.pointed { fill: var(--foreground); }

@media (max-width: 40rem) {
  text { font-size: 24px; }
}
