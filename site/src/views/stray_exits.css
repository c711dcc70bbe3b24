section { --gap: 0.4rem }
ul { display: grid; gap: 0.3rem; margin: 0; padding: 0; list-style: none }
button { color: var(--muted-foreground); font-size: 0.85rem; text-align: start; white-space: normal }
