.tags { display: flex; flex-wrap: wrap; gap: 0.3rem; margin: 0; padding: 0; list-style: none }

.tag {
  display: inline-flex;
  align-items: center;
  gap: 0.3rem;
  margin: 0;
  padding: 0.1rem 0.55rem;
  border: 1px solid var(--border);
  border-radius: 1rem;
  font-size: 0.8125rem;
  font-weight: 400;
}

.tag :global(svg) { width: 0.85rem; height: 0.85rem; color: var(--muted-foreground) }

.moons { display: inline-flex; gap: 0.15em; font-size: var(--moon-size, 1.15rem); vertical-align: middle }
.moon { display: flex; color: var(--muted-foreground); opacity: 0.5 }
.moon :global(svg) { width: 1em; height: 1em; stroke-width: 1.5 }
.moon.lit { color: var(--moonlight); opacity: 1 }
.moon.lit :global(svg) { fill: currentColor }

a { overflow-wrap: anywhere }
