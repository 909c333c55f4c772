.hours {
  display: grid;
  grid-template-columns: minmax(0, 1fr) auto;
  align-items: center;
  gap: 0.25rem 0.75rem;
  padding: 0.5rem 0.75rem;
  border: 1px solid var(--border);
  border-radius: var(--radius);
  overflow-wrap: anywhere;
}

.hours > button { grid-area: 1 / 2 }
.spans { display: grid; grid-column: 1 / -1; gap: 0.4rem }

.span {
  display: grid;
  grid-template-columns: minmax(0, 9rem) auto minmax(0, 9rem) minmax(2rem, 1fr);
  align-items: center;
  gap: 0.2rem 0.4rem;
}

.span input { padding-inline: 0.4rem }

/* A field's message goes below the whole row. */
.span :global(.field-error) { grid-column: 1 / -1; order: 1 }
