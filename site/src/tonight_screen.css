.sky { align-items: end; padding: 3rem 1.75rem 1.5rem }
.reminder { display: flex; flex-wrap: wrap; gap: 0.25rem 1rem; max-width: none; margin-block: 1rem 1.5rem }
.board { display: grid; gap: 2rem; align-items: start }
.groups { display: grid; gap: 2rem; min-width: 0 }

.steps { display: flex; flex-wrap: wrap; gap: 1.5rem; margin-top: 1rem; padding: 0 }
.steps li { display: grid; flex: 1 1 11rem; gap: 0.3rem; align-content: start; margin: 0 }
.steps :global(svg) { width: 1.5rem; height: 1.5rem; color: var(--primary-text) }

@media (min-width: 56rem) {
  .board { grid-template-columns: 22rem 1fr }
  .groups { order: 1 }
}
