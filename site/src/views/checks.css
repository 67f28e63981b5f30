.checks {
  display: grid;
  grid-template-columns: minmax(0, 1fr);
  gap: 0.4rem;
  margin: 0;
  padding: 0;
  list-style: none;
  outline: none;
}

li {
  display: flex;
  flex-wrap: wrap;
  align-items: center;
  gap: 0.3rem 0.7rem;
  margin: 0;
  padding: 0.5rem 0.75rem;
  border-radius: 0.5rem;
  background: var(--tint);
}

.done { --tone: var(--primary-text); padding-block: 0.15rem }

.sign { display: grid; font-size: 1.1rem; color: var(--tone) }
.what { flex: 1 1 12rem; min-width: 0; overflow-wrap: anywhere }
.what b { font-size: 0.92rem; font-weight: 600 }
.what p { font-size: 0.85rem; line-height: 1.35 }
.repeat { display: block }
.pointer { display: block; color: var(--muted-foreground) }
.done p { overflow: hidden; text-overflow: ellipsis; white-space: nowrap; color: var(--muted-foreground) }

/* A question has too many answers to fit beside its quotation. */
:is(.need-compliment, .need-advice):has(q) .what { flex-basis: calc(100% - 2rem) }

.buttons { display: flex; flex-wrap: wrap; gap: 0.25rem; margin-inline-start: auto }
.buttons:empty { display: none }
.buttons button:not(.ghost) { color: var(--paper); background: var(--tone) }
