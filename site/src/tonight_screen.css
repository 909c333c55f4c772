.sky { align-items: end; padding: 3rem 1.75rem 1.5rem }
.reminder { display: flex; flex-wrap: wrap; gap: 0.25rem 1rem; max-width: none; margin-block: 1rem 1.5rem }
.board { display: grid; gap: 2rem; align-items: start }
.groups { display: grid; gap: 2rem; min-width: 0 }

@media (min-width: 56rem) {
  .board { grid-template-columns: 22rem 1fr }
}
