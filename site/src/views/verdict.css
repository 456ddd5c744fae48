.verdict {
  display: grid;
  grid-template-columns: repeat(auto-fit, minmax(min(19rem, 100%), 1fr));
  gap: 0.75rem 1.5rem;
  align-items: center;
}

.stack { --gap: 0.4rem; }
h2 { font-size: clamp(1.7rem, 3vw, 2.4rem); line-height: 1.1; }

.verdict > :global(.alert) { grid-column: 1 / -1; }

.proof {
  grid-column: 1 / -1;
  display: flex;
  flex-wrap: wrap;
  align-items: center;
  gap: 0.35rem 0.6rem;
}
