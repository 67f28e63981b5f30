details { padding: 0 0.75rem; border: 0; background: none }
summary { font-size: 0.92rem; font-weight: 600 }
.hint, .sharing { font-size: 0.8rem }

ol { margin: 0.4rem 0 0; padding: 0; list-style: none }

li {
  display: flex;
  flex-wrap: wrap;
  align-items: center;
  gap: 0.25rem 1rem;
  margin: 0;
  padding: 0.5rem 0;
  border-top: 1px solid var(--border);
}

li > div { flex: 1 1 14rem; min-width: 0 }
.sentence { font: 1rem/1.35 var(--font-letter); overflow-wrap: anywhere }
select { width: auto; font-size: 0.85rem }
