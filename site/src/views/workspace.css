.workspace { flex: 1; min-height: 0; overflow: auto }
main { display: grid; grid-template-columns: minmax(0, 1fr); gap: 0.5rem; padding: 0.8rem 0.8rem 3rem }
.has-panes main { padding-inline: 1.4rem }
.view-tabs { overflow-x: auto }
.panel { display: grid; grid-template-columns: minmax(0, 1fr); gap: 1.1rem; padding-top: 0.4rem }
.panel-outline { border: 1px solid var(--border); padding: 0 }

@media (width < 40rem) {
  .view-tabs { justify-content: space-between; gap: 0.4rem }
  .view-tabs :global([role="tab"]) { font-size: 0.8rem }
}

@media print { .workspace { display: none } }
