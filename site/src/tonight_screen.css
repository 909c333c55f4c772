.sky {
  align-items: end;
  padding: 3rem 1.75rem 1.5rem;
  border-radius: calc(var(--radius) * 2);
  background: url(./sky.svg) right bottom / auto 100%, linear-gradient(172deg, #070b22 10%, #1d2463 70%, #533a78);
  color: #f2f3ff;
}

.sky p { color: #c3c8f5 }
.reminder { display: flex; flex-wrap: wrap; gap: 0.25rem 1rem; max-width: none; margin-block: 1rem 1.5rem }
.board { display: grid; gap: 2rem; align-items: start }
.groups { display: grid; gap: 2rem; min-width: 0 }

@media (min-width: 56rem) {
  .board { grid-template-columns: 22rem 1fr }
}
