h2 { margin: 0 0 0.6rem }
ul { display: grid; gap: 0.5rem; margin: 0; padding: 0; list-style: none }

li {
  position: relative;
  display: flex;
  align-items: center;
  gap: 1rem;
  margin: 0;
  padding: 0.75rem 1rem;
  border: 1px solid var(--border);
  border-radius: var(--radius);
  background: var(--card);
}

li:hover { border-color: var(--primary) }

#testable li {
  border-color: color-mix(in oklab, var(--moonlight) 55%, transparent);
  background: color-mix(in oklab, var(--moonlight) 7%, var(--card));
}

.about { display: grid; flex: 1; gap: 0.35rem; min-width: 0; overflow-wrap: anywhere }
.about p { margin: 0 }
.about a { color: inherit; font-weight: 600; text-decoration: none }

/* The link covers its whole row. */
.about a::after { content: ""; position: absolute; inset: 0 }

.outcome { --moon-size: 1.35rem; display: grid; justify-items: end; gap: 0.25rem; max-width: 40%; text-align: end }
.advice.success { font-weight: 600 }
.advice { text-wrap: balance }
