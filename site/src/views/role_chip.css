.role-chip {
  gap: 0.25rem;
  height: auto;
  min-height: 1.35rem;
  padding: 0 0.3rem;
  border: 0;
  background: none;
  box-shadow: none;
  font-size: 0.78rem;
  font-weight: 400;
  text-align: left;
  white-space: normal;
}

.role-chip:hover, .role-chip[aria-expanded="true"], .role-chip.pinned { background: var(--accent) }
.role-chip.pinned { font-weight: 600 }
.role-chip :global(svg) { width: 0.75rem; height: 0.75rem; color: var(--primary-text); fill: currentColor }

.consequence { margin-left: auto; padding-left: 1.5rem; color: var(--muted-foreground) }
.times { max-width: 24rem; padding: 0.3rem 0.6rem; color: var(--muted-foreground); font-size: 0.75rem; white-space: normal }
