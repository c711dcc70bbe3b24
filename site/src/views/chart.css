.chart-frame {
  overflow-x: auto;
  border: 1px solid var(--border);
  border-radius: var(--radius);
  background: var(--card);
}

.chart {
  --label-width: calc(12rem + var(--name-width, 4rem));
  --edge: 0.9rem;
  position: relative;
  min-width: calc(var(--label-width) + max(22rem, var(--scenes) * 2.2rem));
  padding: 3rem var(--edge) 0 0;
  isolation: isolate;
  print-color-adjust: exact;
}

.ruler { position: absolute; inset: 0 var(--edge) 1.5rem var(--label-width) }
.band { position: absolute; top: 0; bottom: 0; pointer-events: none }
.band.selected { background: color-mix(in srgb, var(--gilt) 32%, transparent) }
.band-act { border-left: 1px solid var(--input) }
.band-scene { top: 1.7rem; border-left: 1px solid var(--border) }
.band-passage { top: 3rem }

.band-intermission {
  top: 1.7rem;
  background: repeating-linear-gradient(135deg, var(--muted) 0 5px, transparent 5px 10px);
  border-left: 1px solid var(--border);
}

.band-name {
  display: block;
  width: 100%;
  padding: 0 0.3rem;
  overflow: hidden;
  color: var(--muted-foreground);
  font-size: 0.7rem;
  line-height: 1.3rem;
  text-align: left;
  white-space: nowrap;
  pointer-events: auto;
}

.band-act .band-name {
  color: var(--foreground);
  font: 700 0.95rem/1.8rem var(--font-heading);
  text-overflow: ellipsis;
}

.lane {
  display: grid;
  grid-template-columns: var(--label-width) 1fr;
  border-top: 1px solid var(--border);
}

.lane-label {
  position: sticky;
  left: 0;
  z-index: 2;
  display: flex;
  align-items: center;
  gap: 0.4rem;
  padding: 0.2rem 0.4rem 0.2rem 0.75rem;
  background: var(--card);
}

.track { position: relative; min-height: 2.2rem }
.track > * { position: absolute; top: 50%; translate: 0 -50% }

.stint {
  container-type: inline-size;
  min-width: 3px;
  height: 1.4rem;
  border-radius: 4px;
  background: var(--costume);
  color: white;
  font-size: 0.68rem;
  line-height: 1.4rem;
}

.stint span { display: block; padding-left: 0.25rem; overflow: hidden; text-overflow: ellipsis; white-space: nowrap }
@container (width < 2.2rem) { .stint span { opacity: 0 } }

.changing { border-top: 2px dotted var(--muted-foreground) }

.track > .tight-mark {
  z-index: 1;
  display: grid;
  place-items: center;
  width: 1.15rem;
  height: 1.15rem;
  border-radius: 50%;
  outline: 2px solid var(--card);
  background: var(--tight);
  color: #3d2a00;
  translate: -50% -50%;
}

.tight-mark :global(svg) { width: 0.7rem; height: 0.7rem; fill: currentColor }

.axis { position: relative; height: 1.5rem; margin-left: var(--label-width); border-top: 1px solid var(--border) }
.axis span { position: absolute; color: var(--muted-foreground); font-size: 0.7rem; line-height: 1.4rem; translate: -50% }

@media (width < 40rem) {
  .chart { --label-width: 8.5rem }
  .lane-label { flex-wrap: wrap; gap: 0 0.4rem }
}
