.witnesses {
  display: grid;
  grid-template-columns: repeat(auto-fill, minmax(12rem, 1fr));
  gap: 1rem;
  margin: 0;
  padding: 0;
  list-style: none;
}

.witnesses li { display: grid; justify-items: center; align-content: start; margin: 0; }
.witnesses :global(svg) { max-width: 10rem; }
small { font-size: 0.9rem; }
