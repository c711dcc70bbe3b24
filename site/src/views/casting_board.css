.proposal { --name-width: clamp(3.9rem, var(--longest-word) * 0.58rem, 7rem) }
.actor { flex: none; width: var(--name-width); overflow-wrap: anywhere; line-height: 1.2 }
.roles { display: flex; flex-wrap: wrap; min-width: 0 }
section { --gap: 0.4rem }
.margin { display: flex; align-items: center; gap: 0.5rem; color: var(--muted-foreground); font-size: 0.82rem }
.margin :global(input) { width: 4.5rem }
