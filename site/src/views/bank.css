.bank {
  display: flex;
  flex-direction: column;
  min-height: 0;
  background: var(--card);
  border-inline-start: 1px solid var(--border);
}

header {
  display: grid;
  gap: 0.45rem;
  padding: 0.9rem 1rem 0.7rem;
  border-bottom: 1px solid var(--border);
}

header p { font-size: 0.82rem; line-height: 1.35 }
.segmented { display: flex; width: 100% }
.segmented button { flex: auto }

ul { margin: 0; padding: 0.4rem 0.5rem; list-style: none; overflow-y: auto }
li { margin: 0 }
.nothing { padding: 0.5rem 1rem }

.offer {
  display: grid;
  grid-template-columns: minmax(0, 1fr) auto;
  gap: 0.1rem 0.5rem;
  width: 100%;
  padding: 0.5rem;
  border-radius: 0.4rem;
  text-align: start;
}

.offer:hover { background: var(--muted) }

.sentence { font: 1rem/1.35 var(--font-letter); white-space: normal; overflow-wrap: anywhere }
em { font-style: normal; font-weight: 600; color: var(--primary-text) }

small { grid-column: 1; font-size: 0.74rem; color: var(--muted-foreground) }
small i { font-style: normal; font-weight: 600; color: var(--slip) }
small b { color: var(--sibling) }

.add { grid-area: 1 / 2; align-self: start; color: var(--muted-foreground) }
.offer:hover .add { color: var(--primary-text) }

@media (width < 68rem) {
  .bank { max-height: 32rem; border: 0; border-top: 1px solid var(--border) }
}
