.history { padding: 0; list-style: none }
.history li { position: relative; margin: 0; padding: 0.2rem 0 1.25rem 2.75rem }
.history strong { margin-inline-end: 0.6rem }
.history p { margin: 0.2rem 0 0 }

/* The line that joins each marker to the next. */
.history li:not(:last-child)::before {
  content: "";
  position: absolute;
  inset: 2rem auto 0 1rem;
  border-left: 1px solid var(--border);
}

.marker {
  position: absolute;
  inset: 0 auto auto 0;
  display: grid;
  place-items: center;
  width: 2rem;
  height: 2rem;
  border-radius: 50%;
  background: color-mix(in oklab, currentColor 14%, transparent);
}

.strike { margin-top: 0.5rem; padding-left: 0.75rem; border-left: 2px solid var(--border) }

.history :global(small) { display: inline-block }
.comment { gap: 0.5rem; padding-left: 2.75rem }
.comment textarea { width: 100% }
.comment button { justify-self: start }
