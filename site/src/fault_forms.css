.original { display: grid; gap: 0.35rem; overflow-wrap: anywhere }
.original :global(input) { width: 100% }
