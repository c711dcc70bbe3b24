.rescue {
  display: grid;
  grid-template: 1fr auto auto / 1fr auto;
  align-items: center;
  gap: 0.25rem 0.5rem;
  margin: 0;
  padding: 0.55rem 0.7rem;
  border: 1px solid var(--border);
  border-radius: var(--radius);
  background: var(--card);
}

.instruction { grid-column: 1 / -1; align-self: start; font-size: 0.85rem; line-height: 1.3 }
.outcome { color: var(--muted-foreground); font-size: 0.78rem; line-height: 1.3 }

svg { grid-column: 1 / -1; width: 100%; max-width: 20rem }
rect { fill: color-mix(in srgb, var(--muted-foreground) 40%, var(--card)); stroke: var(--card); stroke-width: 1.5 }
.block-intermission { fill: var(--border) }
.moved, .arrowhead { fill: var(--primary-text) }
.arc { fill: none; stroke: var(--primary-text); stroke-width: 1.3 }
