.sheets { display: grid; grid-template-columns: repeat(auto-fill, minmax(min(19rem, 100%), 1fr)); gap: 0.8rem }

.sheet {
  padding: 0.6rem 0.8rem 0.8rem;
  border: 1px solid var(--border);
  border-radius: var(--radius);
  background: var(--card);
  break-inside: avoid;
}

.sheet header { display: flex; align-items: center; gap: 0.3rem }
.actor-name { flex: 1; min-width: 0; margin-left: -0.35rem; padding-inline: 0.3rem; background: none; box-shadow: none; font: 700 1.25rem var(--font-heading) }
.actor-name:not(:hover, :focus) { border-color: transparent }

.swap { margin: 0.2rem 0 0.4rem }
.partner { max-width: 24rem; padding-block: 0.2rem; white-space: normal }

ol { display: grid; gap: 0.2rem; margin: 0.5rem 0 0; padding: 0.5rem 0 0; border-top: 1px solid var(--border); font-size: 0.8rem }
li { display: flex; align-items: baseline; gap: 0.4rem; margin: 0 }
.when { flex: none; width: 5.6rem; color: var(--muted-foreground); font-size: 0.72rem; font-variant-numeric: tabular-nums }

.change { align-items: center; justify-self: start; margin-left: 5.6rem; padding: 0 0.3rem; border-radius: 4px; color: var(--muted-foreground); font-size: 0.72rem }
.change.tight { background: var(--tight); color: #3d2a00; font-weight: 600 }

.printout { display: none; gap: 0.6rem }
@media print { .printout { display: grid } }
