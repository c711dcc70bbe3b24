.summary { display: flex; flex-wrap: wrap; gap: 0.5rem 2.2rem; margin: 0 }
dt { color: var(--muted-foreground); font-size: 0.75rem; font-weight: 400 }
dd { margin: 0; font: 700 1.5rem/1.15 var(--font-heading) }

@media (width < 40rem) {
  .summary { column-gap: 1.3rem }
  dd { font-size: 1.2rem }
}
