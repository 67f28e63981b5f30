.comparing { display: grid; grid-template-columns: minmax(20rem, 31rem) minmax(0, 1fr); height: 100% }

.overview {
  display: grid;
  grid-template-rows: auto minmax(6rem, 1fr);
  gap: 0.6rem;
  min-height: 0;
  padding: 1rem;
  overflow-y: auto;
  background: var(--card);
  border-inline-end: 1px solid var(--border);
}

.pairs { margin: 0; padding: 0; list-style: none; overflow-y: auto }
.pairs:empty { display: none }
.pairs li { margin: 0 }

.pairs button {
  --bar: var(--muted-foreground);
  display: grid;
  grid-template-columns: minmax(0, 1fr) 22% 2.7rem;
  align-items: center;
  gap: 0.5rem;
  width: 100%;
  padding: 0.3rem 0.5rem;
  border-radius: 0.4rem;
  text-align: start;
}

.pairs button:hover { background: var(--muted) }
.pairs button[aria-current="true"] { background: var(--chosen) }
.pairs .too-alike { --bar: #e2ac17 }
.pairs .siblings { --bar: #ee6a49 }
.pairs b { text-align: end; font-variant-numeric: tabular-nums }

.names small { color: var(--muted-foreground) }
.names strong { font-size: 0.8rem; color: var(--sibling) }

.bar { height: 0.45rem; border-radius: 1rem; background: var(--border); overflow: hidden }
.bar span { display: block; height: 100%; background: var(--bar) }

.detail {
  display: grid;
  grid-template-columns: repeat(2, minmax(0, 34rem));
  align-content: start;
  justify-content: center;
  gap: 1rem;
  padding: 1.25rem 1.5rem;
  overflow-y: auto;
}

/* On a phone, scrolling to the verdict brings the notes under it into view too. */
.verdict { grid-column: 1 / -1; scroll-margin-block: 1.25rem 60vh }
.verdict h2 { font: italic 600 1.65rem/1.3 var(--font-letter) }
.verdict.too-alike h2 { color: var(--sibling) }
.verdict p { color: var(--muted-foreground) }

.letter { padding: 1rem 1.25rem 1.5rem }
.letter header { display: flex; align-items: center; gap: 0.5rem; margin-bottom: 0.75rem }
.letter select { flex: 1; min-width: 0; font-weight: 600 }
.text { font: 1.1rem/1.65 var(--font-letter); white-space: pre-wrap; overflow-wrap: anywhere }

.empty { margin: 2rem }

@media (width < 68rem) {
  .comparing { display: block }
  .overview { grid-template: auto / repeat(auto-fit, minmax(min(20rem, 100%), 1fr)); border: 0 }
  .pairs { max-height: 15rem }
}

@media (width < 46rem) {
  .detail { grid-template-columns: minmax(0, 1fr); padding: 1rem 0.75rem }
}
