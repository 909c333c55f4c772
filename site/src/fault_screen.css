.heading { --gap: 0.6rem; flex: 1 1 20rem; min-width: 0; overflow-wrap: anywhere }
.standing { --moon-size: 2.25rem; display: grid; gap: 0.5rem }
.standing > * { margin: 0 }
.standing p { color: var(--muted-foreground) }

.file, .story { display: grid; grid-template-columns: minmax(0, 1fr); gap: 2rem; align-items: start }

@media (min-width: 56rem) {
  .file { grid-template-columns: minmax(0, 1fr) 22rem }
  aside { order: 1 }
}
