.summary { display: flex; flex-wrap: wrap; gap: 0.5rem 2.2rem; margin: 0 }
dt { color: var(--muted-foreground); font-size: 0.75rem; font-weight: 400 }
dd { margin: 0; font: 700 1.5rem/1.15 var(--font-heading) }

@media (width < 40rem) {
  .summary { justify-content: space-between; column-gap: 0.4rem }
  dt { font-size: 0.66rem }
  dd { font-size: 1.1rem }
}
