.fit { display: grid; gap: 0.5rem }
.row { --gap: 0.5rem }
.propose { border: 1px solid var(--border); background: var(--card) }
.fit-status { display: flex; flex: 1 1 14rem; align-items: center; gap: 0.5rem; font-size: 0.85rem }

.plan {
  display: grid;
  gap: 0.5rem;
  padding: 0.55rem 0.7rem;
  border: 1px solid var(--border);
  border-radius: var(--radius);
  background: var(--card);
}

ul { columns: 19rem; column-gap: 2rem; margin: 0; padding: 0; font-size: 0.85rem }
li { display: flex; justify-content: space-between; gap: 1rem; margin: 0; padding: 0.15rem 0; border-bottom: 1px solid var(--border); break-inside: avoid }
li > :first-child { min-width: 0; overflow-wrap: anywhere }
