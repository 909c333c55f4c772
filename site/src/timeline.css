.timeline { display: grid; gap: 0.6rem }

.axis { position: relative; height: 1.4rem; color: var(--muted-foreground) }
.axis small { position: absolute; padding-left: 0.2rem; border-left: 1px solid var(--input) }
.axis small:last-child { padding: 0 0.2rem 0 0; border-left: 0; border-right: 1px solid var(--input); translate: -100% }

.lane { display: flex; flex-wrap: wrap; align-items: center; gap: 0.25rem 0.5rem }
.track { position: relative; flex: 0 0 100%; height: 0.7rem; border-radius: 2px; background: var(--muted) }
.track i { position: absolute; inset-block: 0 }
.bar { min-width: 1px; border-radius: 2px; background: var(--primary) }
.late { background: repeating-linear-gradient(135deg, var(--background) 0 3px, transparent 3px 5px) }
