.picker { display: grid; gap: 0.9rem }
.choices { display: flex; flex-wrap: wrap; gap: 0.4rem }

.kind {
  display: flex;
  align-items: center;
  gap: 0.35rem;
  margin: 0 0 0.35rem;
  color: var(--muted-foreground);
  font-size: 0.8125rem;
}

.choice {
  display: inline-flex;
  align-items: center;
  gap: 0.45rem;
  padding: 0.4rem 0.75rem;
  border: 1px solid var(--border);
  border-radius: var(--radius);
  cursor: pointer;
}

.choice :global(input) { margin: 0 }
.choice:hover { border-color: var(--primary) }

.choice:global(:has(:checked)) {
  border-color: var(--primary);
  background: color-mix(in oklab, var(--primary) 14%, transparent);
}
