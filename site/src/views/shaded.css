span { box-decoration-break: clone; -webkit-box-decoration-break: clone }

.shade-one_note { background: var(--shade-one) }
.shade-several_notes { background: var(--shade-several) }
.shade-sibling { background: var(--shade-sibling); box-shadow: 0 2px var(--sibling) }

.slip {
  border-radius: 0.2rem;
  outline: 2px solid var(--slip);
  outline-offset: 1px;
}

.legend {
  display: flex;
  flex-wrap: wrap;
  align-items: center;
  gap: 0.4rem;
  font-size: 0.78rem;
  color: var(--muted-foreground);
}

.legend span { padding: 0 0.4rem; color: var(--foreground) }
