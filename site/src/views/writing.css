.writing {
  display: grid;
  grid-template-columns: 17.5rem minmax(0, 1fr) 21.5rem;
  height: 100%;
}

.desk {
  display: grid;
  grid-template-columns: minmax(0, 44rem);
  justify-content: center;
  align-content: start;
  gap: 1rem;
  padding: 1.25rem 1.5rem 3rem;
  overflow-y: auto;
}

@media (width < 68rem) {
  .writing { grid-template-columns: 16rem minmax(0, 1fr); grid-template-rows: auto 1fr }
  .desk { padding-bottom: 1.25rem }
}

@media (width < 46rem) {
  .writing { display: block }
  .desk { padding: 0.75rem }
}
