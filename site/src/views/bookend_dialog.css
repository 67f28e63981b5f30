h2 { outline: none }
textarea, .version { font: 1.05rem/1.5 var(--font-letter) }
textarea { max-height: 14rem }

.version {
  padding: 0.6rem 0.8rem;
  white-space: pre-wrap;
  overflow-wrap: anywhere;
  background: var(--desk);
  border-radius: 0.4rem;
}

.noun { display: grid; gap: 0.35rem }
.noun q { font-family: var(--font-letter); overflow-wrap: anywhere }
.noun [aria-pressed="true"] { color: var(--primary-foreground); background: var(--primary) }
