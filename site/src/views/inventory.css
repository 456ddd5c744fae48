small { display: block; color: var(--muted-foreground); }
.letter { color: var(--animal); }
.tag { white-space: nowrap; }
.note { overflow-wrap: anywhere; }

/* From this width the rows aren't cards, and all eight columns have to fit. */
@container (width > 48rem) {
  #inventory :global(td.wrap) { min-width: 0; padding-block: 0.4rem; }
  #inventory :global(:is(th, td):not(:first-child, :last-child)) { padding-inline: 0.5rem; }
}
