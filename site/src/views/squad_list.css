.squad {
  display: flex;
  flex-direction: column;
  min-height: 0;
  background: var(--card);
  border-inline-end: 1px solid var(--border);
}

header {
  display: grid;
  grid-template-columns: 1fr auto;
  align-items: baseline;
  gap: 0.4rem;
  padding: 0.9rem 1rem 0.5rem;
}

.progress { color: var(--muted-foreground); font-size: 0.85rem }
progress { grid-column: 1 / -1; width: 100%; height: 0.4rem }

.filters {
  display: grid;
  padding: 0 0.5rem 0.5rem;
  border-bottom: 1px solid var(--border);
}

.filters button {
  display: flex;
  align-items: center;
  gap: 0.5rem;
  padding: 0.2rem 0.5rem;
  border-radius: 0.4rem;
  font-size: 0.82rem;
  color: var(--tone);
}

.filters span { flex: 1; color: var(--foreground) }
.filters button:hover, .filters [aria-pressed="true"] { background: var(--tint) }
.filters [aria-pressed="true"] { box-shadow: inset 0 0 0 1.5px var(--tone) }

ul { margin: 0; padding: 0.4rem 0.5rem; list-style: none; overflow-y: auto }
li { margin: 0 }
.nobody { padding: 0.5rem 1rem }

.player {
  display: flex;
  align-items: center;
  gap: 0.5rem;
  width: 100%;
  padding: 0.26rem 0.5rem;
  border-radius: 0.4rem;
}

.player:hover { background: var(--muted) }
.player[aria-current="true"] { background: var(--chosen); box-shadow: inset 3px 0 var(--primary) }

.who { flex: 1; min-width: 0; overflow: hidden; text-overflow: ellipsis; white-space: nowrap }
.who b { font-weight: 600 }
.who small { color: var(--muted-foreground); font-size: 0.74rem }

.needs { display: flex; gap: 0.2rem }

.needs > span {
  display: grid;
  place-items: center;
  width: 1.4rem;
  height: 1.4rem;
  border-radius: 50%;
  font-size: 0.78rem;
  color: var(--tone);
  background: var(--tint);
}

.needs > .ready { color: var(--primary-foreground); background: var(--primary) }

/* What's missing is drawn as an empty slot, so that a star doesn't read as a prize. */
.needs > .need-compliment, .needs > .need-advice { background: none; border: 1px dashed var(--tone) }

.add { flex: none; margin: 0 0.5rem 0.5rem; justify-content: start }

@media (width < 68rem) {
  .squad { grid-row: span 2 }
}

/* On a phone, the filters and the players are two rows that scroll sideways. */
@media (width < 46rem) {
  .squad { position: relative; border: 0 }
  header { grid-template-columns: auto 1fr; gap: 0.4rem 0.75rem; padding-top: 0.6rem }
  .add { position: absolute; inset-block-start: 0.2rem; inset-inline-end: 0 }
  .filters, ul { display: flex; gap: 0.3rem; overflow-x: auto; white-space: nowrap }
  .filters button, li { flex: none }
  .player { padding-block: 0.5rem; border: 1px solid var(--border) }
  .who { overflow: visible }
}
