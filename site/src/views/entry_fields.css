.add-names { display: flex; flex-direction: row; gap: 0.4rem; width: 21rem; max-width: 100% }
.add-names input { flex: 1; min-width: 0 }
