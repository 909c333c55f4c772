/* A badge sits above the link that covers its row. */
.badge { position: relative; z-index: 1; margin-inline-end: 0.25rem; text-decoration: none }
