.passage {
  padding: 0.75rem 1rem;
  font: 1.1rem/2.1 var(--font-letter);
  white-space: pre-wrap;
  overflow-wrap: anywhere;
  background: var(--paper);
  border: 1px solid var(--border);
  border-radius: 0.4rem;
}

h2 { outline: none }
em { font-style: normal; font-weight: 600; color: var(--primary-text) }

.choices {
  display: inline-flex;
  flex-wrap: wrap;
  border: 1px solid var(--primary);
  border-radius: 0.4rem;
  white-space: pre;
}

.choices button { display: inline; padding: 0 0.5rem; border-radius: 0.3rem; font: inherit; line-height: 1.6 }
.choices button + button { border-inline-start: 1px solid var(--border) }
.choices [aria-pressed="true"] { color: var(--primary-foreground); background: var(--primary) }
small { font: 0.75rem var(--font-sans); color: inherit }
