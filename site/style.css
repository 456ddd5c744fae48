@import "stet/look";

@palette { color: #9a4a22; gray: warm }

:root {
  --font-heading: "Iowan Old Style", "Palatino Linotype", Palatino, Georgia, "Liberation Serif", serif;
  --radius: 8px;
  --background: light-dark(#f6f1e7, #1a1714);
  --card: light-dark(#fffdf8, #24201c);
  --backdrop: light-dark(#dcd1bd, #4b433a);
  --outline: light-dark(#a5977f, #877a69);
  --animal: light-dark(#c09a5e, #c9a76f);
}

/* Each proposed animal has a color, which its bones keep wherever they're shown. */
.animal-0 { --animal: light-dark(#c2552a, #ec8a5e); }
.animal-1 { --animal: light-dark(#1d7a7a, #55bfba); }
.animal-2 { --animal: light-dark(#6a52b0, #ab98ec); }
.animal-3 { --animal: light-dark(#5f7d1f, #a5c45c); }
.animal-4 { --animal: light-dark(#b03d74, #ea86b4); }
.animal-5 { --animal: light-dark(#2d68b4, #7fb0f0); }

h1, h2, h3, p { margin: 0; }
h2, h3 { font-family: var(--font-heading); }
h3 { font-size: 1.25rem; }

.page { max-width: 88rem; margin: 0 auto; padding: 1.25rem clamp(0.75rem, 2.5vw, 2rem) 3rem; }

.masthead {
  display: flex;
  flex-wrap: wrap;
  align-items: center;
  justify-content: space-between;
  gap: 0.75rem 2rem;
  margin-bottom: 1.25rem;
}

.masthead hgroup { flex: 1 1 20rem; }
.masthead h1 { font-size: 1.8rem; }

.bench { display: grid; grid-template-columns: minmax(0, 1fr); align-items: start; gap: 1.25rem; }
.results { min-width: 0; }

@media screen and (min-width: 60rem) {
  .bench { grid-template-columns: 25rem minmax(0, 1fr); }
  .interview { position: sticky; top: 1rem; max-height: calc(100dvh - 2rem); overflow-y: auto; }
}

/* The interview's questions. */
.prompt { display: grid; gap: 0.2rem; }
.prompt .row { min-height: 1.9rem; flex-wrap: nowrap; }
.prompt h2 { font-size: 1.5rem; outline: none; }
.prompt p { font-size: 0.875rem; }

.eyebrow {
  color: var(--primary-text);
  font-size: 0.75rem;
  font-weight: 600;
  letter-spacing: 0.06em;
  text-transform: uppercase;
}

#outcome:empty { position: absolute; }
.interview [role=tabpanel] { padding: 0; }
.page > .alert { margin-bottom: 1rem; }
dialog.piece-sheet { width: min(28rem, 100vw); }

.interview { padding-top: 0.5rem; }

/* In a short window the interview scrolls. Its parts would otherwise be squeezed, the tabs first. */
.interview > * { flex-shrink: 0; }

.method {
  max-width: 52rem;
  margin: 2rem auto 0;
  color: var(--muted-foreground);
  font-size: 0.85rem;
  text-align: center;
}

@media print {
  .interview, .toolbar, [role=tablist] { display: none; }
}

@media (prefers-reduced-motion: reduce) {
  * { transition: none !important; }
}
