.uncovered {
  display: grid;
  gap: 0.5rem;
  padding: 0.65rem 0.75rem 0.75rem;
  border: 1px solid color-mix(in srgb, var(--clash) 30%, var(--paper));
  border-radius: var(--radius);
  background: color-mix(in srgb, var(--clash) 7%, var(--paper));
}

.covered {
  display: flex;
  align-items: center;
  gap: 0.45rem;
  padding: 0.5rem 0.75rem;
  border: 1px solid color-mix(in srgb, var(--easy) 40%, var(--paper));
  border-radius: var(--radius);
  background: color-mix(in srgb, var(--easy) 12%, var(--paper));
  font: 700 1.15rem var(--font-heading);
}

h2 { display: flex; align-items: center; gap: 0.45rem; color: var(--clash); font-size: 1.15rem }
.remedies { display: grid; grid-template-columns: repeat(auto-fit, minmax(13rem, 1fr)); gap: 0.5rem; margin: 0; padding: 0 }

/* This holds the cards' place, so that the board doesn't jump at each edit. */
.remedies, .trying { min-height: 7.8rem }
.trying { display: flex; align-items: center; justify-content: center; gap: 0.5rem }

dl { display: grid; grid-template-columns: auto 1fr; gap: 0.25rem 1rem; margin: 0.5rem 0; font-size: 0.85rem }
dt { color: var(--foreground); font-weight: 600 }
dt, dd { margin: 0 }
