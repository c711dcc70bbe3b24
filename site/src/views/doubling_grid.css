.side-by-side { display: flex; flex-wrap: wrap; align-items: start; gap: 1rem }

.grid-frame {
  --side: 1.3rem;
  flex: 1 1 min-content;
  min-width: min(16rem, 100%);
  max-width: 100%;
  padding: 0.7rem;
  border: 1px solid var(--border);
  border-radius: var(--radius);
  background: var(--card);
}

.squares { display: grid; justify-content: safe center; gap: 2px; padding: 3px; overflow-x: auto }
.line { display: flex; align-items: end; gap: 2px }

.row-name, .column-name {
  flex: none;
  overflow: hidden;
  font-size: 0.75rem;
  line-height: var(--side);
  text-overflow: ellipsis;
  white-space: nowrap;
}

.row-name { position: sticky; left: -3px; width: 5.6rem; padding-right: 0.3rem; background: var(--card); text-align: right }
.column-name { width: var(--side); max-height: 5.6rem; padding-top: 0.3rem; writing-mode: vertical-rl; rotate: 180deg }
.chosen { color: var(--primary-text); font-weight: 700 }

.square {
  display: grid;
  flex: none;
  place-content: center;
  width: var(--side);
  min-width: 0;
  height: var(--side);
  min-height: 0;
  padding: 0;
  border-radius: 3px;
  font-size: 0.8rem;
  font-weight: 700;
  line-height: 1;
  print-color-adjust: exact;
}

.verdict-easy { background: color-mix(in srgb, var(--easy) 62%, var(--card)) }
.verdict-tight { background: var(--tight); border-radius: 50% }
.verdict-together { background: var(--muted) }
.verdict-too_quick { background: color-mix(in srgb, var(--clash) 20%, var(--card)); color: var(--clash) }
.verdict-too_quick::after { content: "×" }
.rescuable::after { content: "⇄" }
.doubled::after { content: ""; width: 0.5rem; height: 0.5rem; border-radius: 50%; background: var(--foreground) }
button.square:hover, .square[aria-pressed="true"] { outline: 2px solid var(--foreground) }

.legend { --side: 1rem; display: flex; flex-wrap: wrap; gap: 0.3rem 1rem; margin: 0.6rem 0 0; padding: 0; font-size: 0.75rem }
.legend li { display: flex; align-items: center; gap: 0.3rem; margin: 0 }
