.toolbar { --gap: 0.25rem; }
.toolbar > :global(input) { width: 13rem; }
#crate-name { margin-inline-end: 0.5rem; font-weight: 600; }

@media (max-width: 40rem) {
  .toolbar { --gap: 0.1rem; font-size: 0.8rem; }
  .toolbar :global(button) { padding-inline: 0.45rem; font-size: inherit; }
  .toolbar > :global(input), #crate-name { flex: 1 1 60%; }
}
