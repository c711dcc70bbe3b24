.inspector {
  display: grid;
  grid-template-columns: minmax(0, 1fr);
  flex: none;
  gap: 0.45rem;
  max-height: 60dvh;
  padding: 0.6rem 0.8rem 0.8rem;
  overflow-y: auto;
  border-top: 2px solid var(--gilt);
  background: var(--paper);
}

header { display: flex; align-items: center; gap: 0.1rem }
h3 { flex: 1; white-space: nowrap }
label { gap: 0.15rem; font-size: 0.78rem }
small { font-size: 0.75rem; line-height: 1.35 }
.basics { display: grid; grid-template-columns: minmax(0, 1fr) 6rem; gap: 0.5rem }
.write-out-menu { justify-self: start }

/* Here the whole page scrolls, so the details stay in view at its foot. */
@media (width < 900px) {
  .inspector { position: sticky; bottom: 0; max-height: 50dvh }
}
