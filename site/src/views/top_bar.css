.top-bar {
  display: flex;
  align-items: center;
  gap: 0.3rem;
  padding: 0.45rem 1rem;
  border-bottom: 2px solid var(--gilt);
  /* The folds of a house curtain. */
  background: repeating-linear-gradient(90deg, #0000 0, #ffffff09 1.4rem, #0000 2.8rem), var(--curtain);
  color: #fdf3e3;
}

h1 { display: flex; align-items: center; gap: 0.55rem; margin-right: 0.8rem; color: var(--gilt); font-size: 1.15rem; white-space: nowrap }
h1 :global(svg) { width: 1.45rem; height: 1.45rem }

.play-title {
  flex: 1;
  width: 0;
  min-width: 0;
  border-color: transparent;
  background: none;
  box-shadow: none;
  color: inherit;
  font: italic 1.2rem var(--font-heading);
  text-overflow: ellipsis;
}

.play-title::placeholder { color: #d9b8b8 }
.command { color: inherit }
.play-title:hover, .command:enabled:hover, .command[aria-expanded="true"] { background: #ffffff1f }
.play-title:focus-visible, .command:focus-visible { outline-color: var(--gilt) }

@media print { .top-bar { display: none } }
