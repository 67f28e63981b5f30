.add { justify-self: start; margin-inline-start: -0.5rem; color: var(--muted-foreground) }

.bookend {
  margin-inline: -0.75rem;
  padding: 0.15rem 0.25rem 0.55rem 0.75rem;
  background: var(--desk);
  border-radius: 0.4rem;
}

header { display: flex; flex-wrap: wrap; align-items: center }
header button { max-width: 100%; overflow: hidden }

h3 {
  margin-inline-end: auto;
  font-size: 0.7rem;
  font-weight: 600;
  letter-spacing: 0.08em;
  text-transform: uppercase;
  color: var(--muted-foreground);
}

.text { padding-inline-end: 0.5rem; font: 1.05rem/1.5 var(--font-letter); white-space: pre-wrap }
p { overflow-wrap: anywhere }

@media (width < 46rem) {
  .bookend { margin-inline: -0.5rem; padding: 0.5rem }
  h3 { flex-basis: 100% }
  h3 + button { margin-inline-start: -0.6rem }
}
