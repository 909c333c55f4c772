.chart { display: flex; gap: 2px; overflow-x: auto; font-size: 0.875rem }
.chart span { display: grid; align-content: center; height: 1.9rem; white-space: nowrap }
.chart .date { height: 2.75rem; line-height: 1.15 }
.chart .verdict { height: 2.5rem; border-top: 1px solid var(--border); color: var(--muted-foreground) }
.chart .minutes { font-variant-numeric: tabular-nums }
.date small { color: var(--muted-foreground) }

.rows { position: sticky; left: 0; padding-right: 0.75rem; background: var(--background) }
.night { flex: 0 0 2.5rem; border-radius: var(--radius); color: inherit; text-decoration: none }
.night span { justify-items: center }
.night:hover { background: var(--muted) }
.night.proof { background: color-mix(in oklab, var(--moonlight) 16%, transparent) }
.night.came_back { background: color-mix(in oklab, var(--destructive) 14%, transparent) }
.proof :global(svg) { color: var(--moonlight); fill: currentColor }
.came_back :global(svg) { color: var(--destructive) }

.dot { width: 0.75rem; height: 0.75rem; border: 1px solid var(--input); border-radius: 50% }
.dot.met { border-color: var(--primary); background: var(--primary) }

.legend { display: flex; flex-wrap: wrap; gap: 0.25rem 1.25rem; font-size: 0.8125rem }
.legend span { display: inline-flex; align-items: center; gap: 0.35rem }

.uncounted { display: grid; gap: 0.5rem; margin: 0; padding: 0; list-style: none; font-size: 0.875rem }
.uncounted li { display: flex; flex-wrap: wrap; gap: 0.15rem 0.75rem; margin: 0 }
