.outline { display: flex; flex-direction: column; height: 100%; background: var(--card) }
header { display: grid; gap: 0.4rem; padding: 0.8rem 0.8rem 0.6rem; border-bottom: 1px solid var(--border) }
.adders { display: flex; flex-wrap: wrap; gap: 0.25rem }
.adders button { flex: auto; gap: 0.15rem; padding-inline: 0.35rem; font-size: 0.78rem }
.rows { flex: 1; min-height: 7rem; padding: 0.3rem; border: 0 }
.hint { padding: 0.5rem 0.8rem; border-top: 1px solid var(--border); color: var(--muted-foreground); font-size: 0.72rem }

.entry { display: flex; flex: 1; align-items: center; gap: 0.4rem; min-width: 0 }
.entry-name { margin-right: auto; overflow: hidden; text-overflow: ellipsis; white-space: nowrap }

.entry-number, .entry-cues, .entry-lead-in, .entry-time {
  color: var(--muted-foreground);
  font-size: 0.75rem;
  font-variant-numeric: tabular-nums;
}

.entry-cues { flex: 1; min-width: 0; overflow: hidden; text-overflow: ellipsis; white-space: nowrap }
.entry-without { display: flex; flex: none; color: var(--primary-text) }
.entry-lead-in { font-style: italic; white-space: nowrap }
.kind-act .entry-name { font: 700 1.05rem var(--font-heading) }
.kind-scene .entry-name { font-weight: 600 }
.kind-passage { font-size: 0.82rem }
.kind-intermission { color: var(--primary-text) }
.kind-intermission .entry-name { font: italic 700 1rem var(--font-heading) }
.left-out .entry-name { color: var(--muted-foreground); text-decoration: line-through var(--clash) }
