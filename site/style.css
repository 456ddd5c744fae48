@import "stet/look";

@palette { color: #9a4a22; gray: warm }

:root {
  --font-heading: "Iowan Old Style", "Palatino Linotype", Palatino, Georgia, "Liberation Serif", serif;
  --radius: 8px;
  --background: light-dark(#f6f1e7, #1a1714);
  --card: light-dark(#fffdf8, #24201c);
  --backdrop: light-dark(#dcd1bd, #4b433a);
  --outline: light-dark(#a5977f, #877a69);
  --animal: light-dark(#c09a5e, #c9a76f);
}

/* Each proposed animal has a color, which its bones keep wherever they're shown. */
.animal-0 { --animal: light-dark(#c2552a, #ec8a5e); }
.animal-1 { --animal: light-dark(#1d7a7a, #55bfba); }
.animal-2 { --animal: light-dark(#6a52b0, #ab98ec); }
.animal-3 { --animal: light-dark(#5f7d1f, #a5c45c); }
.animal-4 { --animal: light-dark(#b03d74, #ea86b4); }
.animal-5 { --animal: light-dark(#2d68b4, #7fb0f0); }
