.handout { padding: 1.25rem 1.5rem 3rem }

.summary { display: flex; flex-wrap: wrap; align-items: center; gap: 0.5rem; margin-bottom: 1.25rem }
.summary > div { flex: 1 1 18rem }
h2 { font: italic 600 1.65rem/1.3 var(--font-letter) }

.cards { display: grid; grid-template-columns: repeat(auto-fill, minmax(min(23rem, 100%), 1fr)); gap: 1.25rem }

.paper {
  display: flex;
  flex-direction: column;
  gap: 0.5rem;
  padding: 1.1rem 1.5rem 0.75rem;
  border-top: 0.4rem solid var(--grass-light);
  overflow-wrap: anywhere;
}

.team { font-size: 0.7rem; font-weight: 600; letter-spacing: 0.1em; text-transform: uppercase; color: var(--primary-text) }
h3 { font: italic 600 1.4rem/1.2 var(--font-letter) }
.text, .sign-off { font: 1.05rem/1.5 var(--font-letter); white-space: pre-wrap }
.text + .text { margin-top: calc(1lh - 0.5rem) }
.sign-off { font-style: italic; text-align: end }

footer { display: flex; align-items: end; gap: 0.25rem; margin-top: auto; padding-top: 0.5rem }
.needs { display: flex; flex: 1; flex-wrap: wrap; gap: 0.25rem }

.needs span {
  display: flex;
  align-items: center;
  gap: 0.3rem;
  padding: 0.1rem 0.5rem;
  border-radius: 1rem;
  font-size: 0.74rem;
  color: var(--tone);
  background: var(--tint);
}

@media screen {
  .handout { height: 100%; overflow-y: auto }
}

/* The cards are printed one under another, to be cut apart, and without the coach's warnings. */
@media print {
  .handout { padding: 0 }
  .summary, footer { display: none }
  .cards { display: block }

  .paper {
    margin-bottom: 1.5rem;
    padding: 1.75rem 2.25rem;
    border: 1px dashed gray;
    background: none;
    box-shadow: none;
    break-inside: avoid;
  }

  .text, .sign-off { font-size: 13pt }
}
