.pair { display: grid; flex: 3 1 15rem; gap: 0.5rem; min-width: 0 }
.pickers { display: grid; grid-template-columns: minmax(0, 1fr) auto minmax(0, 1fr); align-items: center; gap: 0.4rem }
ul { display: grid; gap: 0.5rem; margin: 0; padding: 0 }

/* The grid is taller than a phone, so the answer comes first. */
@media (width < 40rem) { .pair { order: -1 } }
