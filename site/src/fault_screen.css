.heading { --gap: 0.6rem; min-width: 0; overflow-wrap: anywhere }
.standing { --moon-size: 2.25rem; display: grid; gap: 0.5rem }
.standing > * { margin: 0 }
.standing p { color: var(--muted-foreground) }
