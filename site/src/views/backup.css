.loss { display: flex; flex-wrap: wrap; align-items: center; gap: 0.5rem 1rem }
.loss p { flex: 1 1 12rem }
