section { --gap: 0.4rem }
ul { display: grid; grid-template-columns: repeat(auto-fill, minmax(min(19rem, 100%), 1fr)); gap: 0.25rem 2rem; margin: 0; padding: 0 }
li { display: flex; align-items: center; justify-content: space-between; gap: 0.5rem; margin: 0; font-size: 0.85rem }
.write-out { min-width: 0; overflow-wrap: anywhere }
