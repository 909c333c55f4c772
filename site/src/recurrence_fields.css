.fault {
  display: grid;
  grid-template-columns: auto 1fr;
  overflow-wrap: anywhere;
  gap: 0.3rem 0.6rem;
  padding: 0.6rem 0.75rem;
  border: 1px solid var(--border);
  border-radius: var(--radius);
  cursor: pointer;
}

.fault :global(.tags) { grid-column: 2 }

.fault:global(:has(:checked)) {
  border-color: var(--destructive);
  background: color-mix(in oklab, var(--destructive) 10%, transparent);
}

.others { display: grid; gap: 0.35rem }
.duplicate { display: flex; flex-wrap: wrap; align-items: center; justify-content: space-between }
