.roles {
  --background: var(--card);
  max-height: max(24rem, 100dvh - 17.5rem);
  margin: 0;
  border: 1px solid var(--border);
  border-radius: var(--radius);
  background: var(--card);
}

/* The usual gaps leave no room for every column. In a card, the padding holds a cell's label. */
@container (width > 48rem) {
  .roles :global(:is(th, td):not(:first-child)) { padding-inline: 0.4rem }
}

.role-name { min-width: 7rem; font-weight: 600 }
.change-time { display: inline-block; width: 5rem; text-align: right }
.role-name:not(:hover, :focus), .change-time:not(:hover, :focus) { border-color: var(--border) }
