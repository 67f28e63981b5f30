.paper { display: grid; gap: 0.6rem; padding: 1.25rem 1.75rem 0.9rem }

header { display: flex; flex-wrap: wrap; align-items: center; gap: 0.25rem 0.75rem }
header button { margin-inline-start: auto }
h2 { font: italic 600 1.65rem/1.2 var(--font-letter); overflow-wrap: anywhere }

.sheet { position: relative }

/* The two layers have to break their lines at exactly the same places. */
.backdrop, textarea {
  margin: 0;
  padding: 0;
  border: 0;
  font: 1.17rem/1.9rem var(--font-letter);
  font-kerning: none;
  font-variant-ligatures: none;
  letter-spacing: 0;
  white-space: pre-wrap;
  overflow-wrap: break-word;
}

.backdrop {
  min-height: 11.4rem;
  color: transparent;
  background: linear-gradient(transparent calc(100% - 1px), var(--ruling) 0) 0 0 / 100% 1.9rem;
}

/* This keeps a last, empty line from collapsing. */
.backdrop::after { content: "\200b" }

textarea {
  position: absolute;
  inset: 0;
  width: 100%;
  height: 100%;
  max-height: none;
  field-sizing: fixed;
  overflow: hidden;
  resize: none;
  background: none;
  border-radius: 0;
  outline: none;
  box-shadow: none;
}

.paper:has(textarea:focus) { outline: 2px solid color-mix(in srgb, var(--primary) 45%, transparent) }

@media (width < 46rem) {
  .paper { padding: 1rem 1rem 0.75rem }
  h2 { flex-basis: 100%; font-size: 1.45rem }
}
