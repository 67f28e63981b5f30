@import "stet/look";

@palette { color: #1d7044; gray: warm }

:root {
  --font-size: 15px;
  --font-letter: "Iowan Old Style", Charter, Georgia, "Liberation Serif", serif;
  --grass: #17573a;
  --grass-light: #1b6141;
  --desk: light-dark(#f2efe6, #141613);
  --paper: light-dark(#fffef9, #22241f);
  --ruling: light-dark(#e9e6da, #33362f);
  --chosen: light-dark(#e2f1e6, #1f3829);
  --shade-one: light-dark(#fdf2c4, #453e1d);
  --shade-several: light-dark(#fbda83, #6b5416);
  --shade-sibling: light-dark(#ffb09c, #8c3524);
  --sibling: light-dark(#c93d1d, #ff8f73);
  --slip: light-dark(#6d3bd1, #b79aff);
}

/* Each thing that a note can need has one color, wherever it shows. */
.need-compliment { --tone: light-dark(#8a6100, #f0c85a); --tint: light-dark(#fdf0c8, #3d3416) }
.need-advice { --tone: light-dark(#12679b, #7cc4f0); --tint: light-dark(#dceefa, #17303f) }
.need-mending { --tone: var(--slip); --tint: light-dark(#eee7fd, #2e2547) }
.need-rewording { --tone: light-dark(#b53415, #ff9c83); --tint: light-dark(#ffe5de, #45221a) }

h1, h2, h3, p { margin: 0 }
h2 { font-size: 1.05rem }
h3 { font-size: 0.95rem }

.app {
  display: flex;
  flex-direction: column;
  height: 100dvh;
  background: var(--desk);
}

.app > main { flex: 1; min-height: 0 }
.app > main > [role="tabpanel"] { height: 100%; margin: 0; padding: 0 }

.paper {
  background: var(--paper);
  border-radius: 0.35rem;
  box-shadow: 0 1px 2px #0000001f, 0 6px 18px -6px #00000026;
}

@media print {
  .app { display: block; height: auto; background: none }
}

/* On a narrow screen the page scrolls as a whole, in place of its panes. */
@media (width < 68rem) {
  .app { height: auto; min-height: 100dvh }
}
