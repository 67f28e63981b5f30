.unreadable {
  display: flex;
  flex-wrap: wrap;
  align-items: center;
  justify-content: center;
  gap: 0.25rem 1rem;
  padding: 0.3rem 1rem;
  border-radius: 0;
  font-size: 0.85rem;
  text-align: center;
}

@media print {
  .unreadable { display: none }
}
