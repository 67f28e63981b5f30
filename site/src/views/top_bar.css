.top {
  display: flex;
  align-items: center;
  gap: 0.5rem 1.5rem;
  padding: 0.55rem 1rem;
  color: white;
  background: repeating-linear-gradient(100deg, var(--grass) 0 5rem, var(--grass-light) 5rem 10rem);
}

.title { flex: 1; min-width: 0 }
h1 { font: italic 600 1.25rem/1.2 var(--font-letter); white-space: nowrap }
.title p { font-size: 0.8rem; color: #cfe6d8; overflow: hidden; text-overflow: ellipsis; white-space: nowrap }
.tools { display: flex; flex: 1; justify-content: end; gap: 0.15rem }
.tools > :global(button) { color: white }
.tools > :global(button):hover { background: #ffffff26 }
.tools > :global(button):focus-visible { outline-color: white }


.screens { gap: 0.15rem; margin: 0; padding: 0.2rem; border: 0; border-radius: 2rem; background: #00000040; box-shadow: none }

.screens :global([role="tab"]) {
  min-height: 0;
  margin: 0;
  padding: 0.35rem 1.1rem;
  border: 0;
  border-radius: 2rem;
  color: white;
  box-shadow: none;
}

.screens :global([aria-selected="true"]) { color: var(--grass); background: white; font-weight: 600 }

.banner {
  display: flex;
  flex-wrap: wrap;
  align-items: center;
  justify-content: center;
  gap: 0.25rem 1rem;
  padding: 0.3rem 1rem;
  font-size: 0.85rem;
  text-align: center;
  background: var(--chosen);
  border-bottom: 1px solid var(--border);
}

@media print {
  .top, .banner { display: none }
}

@media (width < 46rem) {
  .top { flex-wrap: wrap; column-gap: 0.25rem }
  .tools { flex: none }
  h1 { font-size: 1.1rem }
  .screens { order: 1; flex-basis: 100% }
  .screens :global([role="tab"]) { flex: 1; justify-content: center }
}
