section { --gap: 0.4rem }
ul { columns: 19rem; column-gap: 2rem; margin: 0; padding: 0 }
li { display: flex; align-items: center; justify-content: space-between; gap: 0.5rem; margin: 0; padding: 0.12rem 0; font-size: 0.85rem; break-inside: avoid }
.write-out { min-width: 0; overflow-wrap: anywhere }
